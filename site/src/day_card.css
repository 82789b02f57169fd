.day-card h2 { font-size: 1.1rem }
.top { display: flex; gap: 0.5rem; align-items: center }
.day-card :global(.timeline) { display: grid; gap: 4px; margin: 0; padding: 0; list-style: none }

.seat { display: grid; grid-template-columns: 3.25rem minmax(0, 1fr); gap: 0.5rem; align-items: center }
.seat time { color: var(--muted-foreground); font-variant-numeric: tabular-nums; white-space: nowrap }

.block {
  display: grid;
  grid-template-columns: 9.5rem minmax(0, 1fr);
  gap: 0.4rem 0.75rem;
  align-items: center;
  min-height: 3.6rem;
  padding: 0.5rem 0.75rem;
  border-radius: var(--radius);
  background: var(--muted);
}

.who :global(.change) { margin-inline-start: auto }
.who > :global(.person) { padding-inline-start: 0.7rem }
.vacant .block { border: 1px dashed var(--input); background: none }
.who { display: flex; flex-wrap: wrap; gap: 0.4rem 0.6rem; align-items: center }

@media (max-width: 48rem) {
  .block { grid-template-columns: minmax(0, 1fr) }
  .who > :global(.person) { padding: 0 }
}
