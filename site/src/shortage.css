.shortage { display: grid; gap: 4px }
.shortage > div { display: grid; grid-template-columns: 26%; grid-auto-columns: minmax(0, 1fr); grid-auto-flow: column; gap: 4px; align-items: center }
.shortage small { text-align: center }

.cell {
  align-content: center;
  align-self: stretch;
  min-height: 2.75rem;
  padding: 0.2rem;
  border-radius: var(--radius);
  background: var(--free);
  color: var(--free-text);
  font-size: 0.8125rem;
  text-align: center;
  overflow-wrap: anywhere;
}

.nobody { background: var(--muted); color: var(--muted-foreground) }
.ruled-out { background: var(--hatched) }
