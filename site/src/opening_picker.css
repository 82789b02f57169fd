.openings { display: grid; grid-template-columns: auto 1fr; gap: 0.4rem 1rem; align-items: baseline; margin: 0 }
.openings dd { display: flex; flex-wrap: wrap; gap: 0.3rem; margin: 0 }
.openings button { border-color: transparent; background: var(--free); color: var(--free-text) }
.openings button[aria-pressed=true] { background: var(--primary); color: var(--primary-foreground) }
