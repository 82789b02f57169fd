.help, .asked { display: grid; gap: 0.35rem }
h3, p, ul { margin: 0 }
h3 { font-size: 1rem }
.help > button { justify-self: start }

li { display: grid; grid-template-columns: 3.25rem minmax(0, 1fr) auto; gap: 0.5rem; align-items: center }
time { color: var(--muted-foreground); font-variant-numeric: tabular-nums; white-space: nowrap }
li > .about { display: flex; flex-wrap: wrap; gap: 0.25rem 0.75rem; align-items: center; overflow-wrap: anywhere }

/* A phone has room for the count beside a short name only, so it goes under them all. */
@media (max-width: 48rem) {
  li > .about { flex-direction: column; align-items: start }
}
