@import "stet/look";

@palette { color: #4f46b8 }

:root {
  --free: light-dark(#cdeedb, #17452f);
  --free-text: light-dark(#14603a, #a5e6c1);
  --hatched: repeating-linear-gradient(135deg, var(--border) 0 1px, transparent 1px 7px);
}

.person { display: inline-flex; gap: 0.5rem; align-items: center; min-width: 0; font-weight: 500 }
.person .avatar { width: 1.75rem; height: 1.75rem; font-size: 0.6875rem }
.person:has(.address) { padding-block: 0.25rem; text-align: start }
.person .address { font-weight: 400; line-height: 1.2; overflow-wrap: anywhere; white-space: normal }
.subject-badge { max-width: 100%; height: auto; font-size: 0.8125rem; white-space: normal }
.interviewer-picker { width: 14rem; max-width: 100%; min-height: 2.5rem }
.two-lines { display: grid }
.briefing { overflow-wrap: anywhere; white-space: pre-line }

.candidate { display: flex; flex-wrap: wrap; gap: 2rem; align-items: start }
.candidate > div { flex: 3 1 34rem; min-width: 0 }
.candidate > aside { flex: 1 1 15rem; min-width: 0 }
.candidate > aside h2 { font-size: 1rem }

.settings { max-width: 30rem }
.doorway { max-width: 27rem; padding-block-start: 12vh }
.wordmark { display: grid; gap: 0.35rem; justify-items: center; text-align: center }
.wordmark strong { font-size: 1.25rem }
.wordmark svg { width: 3rem; height: 3rem; padding: 0.6rem; border-radius: 0.75rem; background: var(--primary); color: var(--primary-foreground) }

.sign-in { width: 100%; max-width: 24rem; margin-inline: auto }
.signed-out { visibility: hidden }
.sign-in-again { width: 26rem; border: 0; background: none; box-shadow: none }
.sign-in-again[open] { display: grid; gap: 1rem }
.sign-in-again > .row { order: -1 }
.sign-in-again::backdrop { background: var(--background) }
fieldset[name=code] { display: contents }
