.interview, .request { display: flex; flex-wrap: wrap; gap: 1rem 1.25rem; align-items: start }
.request { align-items: center; border-color: var(--primary) }
:is(.interview, .request) h2 { font-size: 1.1rem }
.when { display: grid; min-width: 8.5rem; padding: 0.6rem 0.75rem; border-radius: var(--radius); background: var(--muted) }
.when strong { color: var(--primary-text); font-size: 1rem }
.about { display: grid; flex: 1 1 18rem; gap: 0.35rem; min-width: 0 }
:is(.interview, .request) p { margin: 0 }
.scopes { display: grid; gap: 0.75rem }
.scopes small { display: block; color: var(--muted-foreground); font-weight: 400 }
