.subject { display: grid; grid-template-columns: 13rem 1fr auto; gap: 0.75rem 1rem; align-items: center }
.subject h2 { font-size: 1rem; overflow-wrap: anywhere }

@media (max-width: 48rem) {
  .subject { grid-template-columns: 1fr auto }
  .subject > :global(.multi-select) { grid-area: 2 / 1 / 3 / 3 }
}
