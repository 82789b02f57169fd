.history { display: grid; gap: 0.9rem; margin: 0; padding: 0 }
.history li { display: grid; gap: 0.15rem; padding-inline-start: 0.75rem; border-inline-start: 2px solid var(--border); overflow-wrap: anywhere }
.history li:first-child { border-color: var(--primary) }
.history p { margin: 0 }
.history q { font-style: italic; white-space: pre-line }
