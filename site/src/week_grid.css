.week { display: grid; grid-template-columns: auto repeat(7, minmax(0, 1fr)); gap: 3px; user-select: none }
.day { display: grid; grid-template: 2.75rem / minmax(0, 1fr); grid-auto-rows: 2.25rem; gap: 3px }
.day h3 { display: flex; flex-wrap: wrap; gap: 0 0.35rem; place-content: center; align-items: baseline; font-size: 1.05rem }
.today h3 { border-block-end: 2px solid var(--primary); color: var(--primary-text) }
.axis span { padding-inline-end: 0.4rem; color: var(--muted-foreground); font-size: 0.75rem; text-align: end; white-space: nowrap }

.hour {
  display: block;
  align-content: center;
  overflow: hidden;
  padding: 0 0.25rem;
  border-radius: 5px;
  background: var(--muted);
  font-size: 0.75rem;
  font-weight: 500;
  text-align: center;
  text-overflow: ellipsis;
  white-space: nowrap;
}

.hour:hover:enabled { box-shadow: inset 0 0 0 1.5px var(--free-text) }
.hour[aria-pressed=true] { background: var(--free); color: var(--free-text) }
.hour:disabled { background: var(--hatched); color: var(--muted-foreground) }
.hour.booked { background: var(--primary); color: var(--primary-foreground); opacity: 1 }

@media (max-width: 48rem) {
  .day h3 { flex-flow: column; align-items: center; line-height: 1.1 }
  .hour { padding: 0; font-size: 0.625rem }
}
