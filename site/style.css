@import "stet/look";

@palette { color: #4f46b8 }

:root {
  --free: light-dark(#cdeedb, #17452f);
  --free-text: light-dark(#14603a, #a5e6c1);
  --hatched: repeating-linear-gradient(135deg, var(--border) 0 1px, transparent 1px 7px);
}

.person { display: inline-flex; gap: 0.5rem; align-items: center; min-width: 0; font-weight: 500 }
.subject-badge { max-width: 100%; height: auto; font-size: 0.8125rem; white-space: normal }
.interviewer-picker { width: 14rem; max-width: 100%; min-height: 2.5rem }
.two-lines { display: grid }
.briefing { overflow-wrap: anywhere; white-space: pre-line }

.candidate { display: flex; flex-wrap: wrap; gap: 2rem; align-items: start }
.candidate > div { flex: 3 1 34rem; min-width: 0 }
.candidate > aside { flex: 1 1 15rem; min-width: 0 }
.candidate > aside h2 { font-size: 1rem }

.settings { max-width: 30rem }
.doorway { max-width: 27rem; padding-block-start: 12vh }
.wordmark { display: flex; gap: 0.5rem; align-items: center; justify-content: center; color: var(--primary-text); font-size: 1.25rem; font-weight: 600 }

.sign-in { width: 100%; max-width: 24rem; margin-inline: auto }
.signed-out { visibility: hidden }
.sign-in-again { width: 26rem; border: 0; background: none; box-shadow: none }
.sign-in-again[open] { display: grid; gap: 1rem }
.sign-in-again > .row { order: -1 }
.sign-in-again::backdrop { background: var(--background) }
fieldset[name=code] { display: contents }
