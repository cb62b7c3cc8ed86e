/* The header is all of the look's bars but the one at the foot. */
.finder, .checklist { --header: calc(var(--look-bars) - var(--look-bottom-bar, 0px)) }

.finder { position: sticky; top: var(--header); z-index: 1; display: flex; gap: .5rem; padding-block: .5rem; background: var(--background) }
.finder input { flex: 1; min-width: 0 }
.finder > * { min-height: 2.75rem }

.checklist { margin: 0 0 1rem; padding: 0; list-style: none }

/* The evidence keeps to one line, so that news about one person doesn't move the rows below. */
.checklist li {
  display: grid; grid-template: "name more tick" minmax(1.5rem, auto) "where more tick" minmax(1.25rem, auto) "evidence evidence evidence" 1.25rem / minmax(0, 1fr) auto auto;
  column-gap: .5rem; padding: .6rem .75rem .3rem; border-bottom: 1px solid var(--border);
}
.checklist li:is(.is-seen, .is-reported) { background: var(--status-soft) }
.checklist :is(strong, small) { overflow-wrap: anywhere }
.checklist strong { grid-area: name; font-size: 1.05rem }
.checklist small.muted { grid-area: where }
.evidence { grid-area: evidence; overflow: hidden; text-overflow: ellipsis; white-space: nowrap; color: var(--status-ink); font-weight: 600 }

/* This goes under the row's button, on the evidence's line. */
.not-sent { grid-area: 3 / 3; text-align: center; color: var(--destructive); font-weight: 700 }
.evidence.beside-mark { grid-column: 1 / 3 }

.more { grid-area: more; flex-direction: column; gap: .1rem; width: 3.25rem; height: 100%; padding: 0; font-size: .72rem }
.tick { grid-area: tick; display: inline-flex; align-items: center; justify-content: center; gap: .3rem; width: 5.25rem; height: 100%; padding: 0; font-weight: 600 }
.checklist :is(li, button) { scroll-margin-block: calc(var(--header) + 3.75rem) calc(var(--unsent-bar) + var(--bottom-nav)) }
.ticked { color: var(--success) }
