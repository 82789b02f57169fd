.day-dialog { width: 38rem }
.when { display: grid; grid-template-columns: 1fr 1fr; gap: 1rem }
.boxes { display: flex; flex-wrap: wrap; gap: 0.5rem }
.boxes label { padding: 0.4rem 0.75rem; border: 1px solid var(--border); border-radius: var(--radius) }
.boxes label:has(:checked) { border-color: var(--primary); background: var(--accent) }
.suggestions { display: grid; gap: 0.6rem; align-content: start; min-height: 9rem }
.suggestions h3 { font-size: inherit; font-weight: 500 }
.releases { min-height: 1lh; overflow-wrap: anywhere }
