.finder { position: sticky; top: 0; z-index: 1; display: flex; gap: .5rem; padding-block: .5rem; background: var(--background) }
.finder input { flex: 1; min-width: 0 }
.finder > * { min-height: 2.75rem }

.checklist { margin: 0; padding: 0; list-style: none }

/* The height is fixed, so that news about one person doesn't move the rows below. */
.checklist li { display: flex; align-items: center; gap: .5rem; height: 4.75rem; padding-inline: .75rem; border-bottom: 1px solid var(--border) }
.checklist li:is(.is-seen, .is-reported) { background: var(--status-soft) }

.who { display: grid; flex: 1; min-width: 0; line-height: 1.3; text-align: start }
.who > * { overflow: hidden; text-overflow: ellipsis; white-space: nowrap }
.who strong { font-size: 1.05rem }
.evidence { color: var(--status-ink); font-weight: 600 }

.more { flex: none; flex-direction: column; gap: .1rem; width: 3.5rem; height: 3rem; padding: 0; font-size: .72rem }
.tick { display: inline-flex; align-items: center; justify-content: center; gap: .3rem; flex: none; width: 5.5rem; height: 3rem; font-weight: 600 }
.ticked { color: var(--success) }
