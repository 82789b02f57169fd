.subject { display: grid; grid-template-columns: 13rem 1fr auto; gap: 0.75rem 1rem; align-items: center }
.subject h2 { font-size: 1rem; overflow-wrap: anywhere }
.title { gap: 0.15rem 0.5rem }

@media (max-width: 48rem) {
  .subject { grid-template-columns: 1fr auto }
  .subject > :global(.multi-select) { grid-area: 2 / 1 / 3 / 3 }
}
