@import "stet/look";

/* Green, amber and red mean seen, reported and unaccounted for, so the app's own color is none of them. */
@palette { color: #1f4e8c; gray: cool }

.brand { display: inline-flex; align-items: center; gap: .6rem; font-weight: 700; color: inherit; text-decoration: none }

/* A tablet has the bar on top, where seven links only fit without their icons. */
@media (48rem <= width <= 62rem) { .shell > header nav svg { display: none } }

/* The sign that marks an assembly point. */
.logo { display: grid; place-items: center; width: 1.9rem; height: 1.9rem; border-radius: .4rem; background: #0b7a43 }
.logo svg { color: white; width: 1.25rem; height: 1.25rem }

/* A floor's level, drawn as a lift's button. */
.level {
  display: inline-grid; place-items: center; flex: none; width: 2rem; height: 2rem;
  border: 2px solid currentColor; border-radius: 50%; font-size: .85rem; font-weight: 700;
}

.is-seen { --status-ink: var(--success); --status-soft: var(--success-soft); --status-fill: var(--success-mark) }
.is-unaccounted { --status-ink: var(--destructive); --status-soft: var(--destructive-soft); --status-fill: var(--destructive-fill) }
.is-reported {
  --status-ink: var(--warning); --status-soft: var(--warning-soft);
  --status-fill: repeating-linear-gradient(135deg, var(--warning-mark) 0 3px, var(--warning-soft) 3px 6px);
}

form:has(.start) { max-width: none }
button.start { width: 100%; height: 3.5rem; font-size: 1.15rem }
.away-count { min-height: 1lh; margin: .35rem 0 0 }  /* so that its arrival doesn't move the button */
.import-rows { min-height: 9rem; max-height: 40vh }

@media print {
  .screen-only { display: none }

  /* An open dialog would cover every sheet, and a long word would run off its edge. */
  .report dialog { display: none }
  .report :is(td p, td strong, .storey) { overflow-wrap: anywhere }
  .report td:first-child { min-width: 7rem }
}

.sign-in { width: 100%; max-width: 24rem; margin-inline: auto }
.signed-out { visibility: hidden }
.sign-in-again { width: 26rem; border: 0; background: none; box-shadow: none }
.sign-in-again[open] { display: grid; gap: 1rem }
.sign-in-again > .row { order: -1 }
.sign-in-again::backdrop { background: var(--background) }

/* The bar of unsent ticks floats, so that it moves no row. What else is at the foot goes above it.
   These use classes, since with :has() every tick restyles the whole list. */
:root { --unsent-bar: min(4.5rem, 20dvh); --bottom-nav: 0px }
@media (width <= 48rem) { :root:has(.shell > header nav) { --bottom-nav: calc(3.5rem + env(safe-area-inset-bottom)) } }
@media screen {
  .has-unsent-bar ~ #notices { bottom: calc(var(--unsent-bar) + var(--bottom-nav) + .5rem) }
  .has-unsent-bar .toasts { --toasts-inset: auto 1rem calc(var(--unsent-bar) + var(--bottom-nav) + .5rem) auto }

  /* The roll call always leaves room, or its last rows would move when the bar went. */
  main.roll-call, .has-unsent-bar .shell > main { padding-bottom: calc(var(--unsent-bar) + 1.5rem) }
}
