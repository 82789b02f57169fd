a.card { color: inherit; text-decoration: none }
a.card:hover { border-color: var(--primary) }
.days { display: grid; gap: 0.6rem; padding-block-start: 1.25rem }
.days h2 { margin: 0 }

.strip { display: flex; flex-wrap: wrap; gap: 0.75rem 1rem; align-items: center; padding: 0.75rem 0.75rem 0.75rem 1rem }
.about { display: grid; flex: 1 1 13rem; gap: 0.25rem; justify-items: start; overflow-wrap: anywhere }
.about strong { font-size: 1rem }
.strip ol { display: grid; flex: 9 1 34rem; grid-template-columns: repeat(4, minmax(0, 1fr)); gap: 4px; margin: 0; padding: 0 }
.strip li { display: grid; gap: 0.2rem; justify-items: start; align-content: start; margin: 0; padding: 0.5rem 0.65rem; border: 1px solid transparent; border-radius: var(--radius); background: var(--muted); overflow-wrap: anywhere }
.strip time { color: var(--muted-foreground); font-size: 0.75rem }
.strip .vacant { border: 1px dashed var(--input); background: none; color: var(--muted-foreground) }
.strip .gap { border-color: var(--destructive); color: var(--destructive) }

.step { display: grid; gap: 0.4rem; align-content: start }
.step :global(svg) { width: 1.75rem; height: 1.75rem; margin-block-end: 0.5rem; color: var(--primary-text) }

@media (max-width: 48rem) {
  .strip ol { grid-template-columns: repeat(2, minmax(0, 1fr)) }
}
