.floor-plan { border: 1px solid var(--border); border-bottom: 4px solid var(--input); border-radius: var(--radius) var(--radius) 0 0; background: var(--card) }

.storey { display: grid; grid-template-columns: 12rem 1fr 1fr 1.3fr; gap: .75rem 1.25rem; padding: 1rem; break-inside: avoid }
.storey + .storey { border-top: 1px solid var(--border) }
.storey header { display: flex; align-items: start; gap: .75rem }
.storey header div { display: grid; flex: 1; gap: .35rem; min-width: 0 }

.group { min-width: 0 }
.group h4 { margin: 0 0 .4rem; color: var(--status-ink); font-size: .8rem; font-weight: 600 }
.group ul { display: flex; flex-wrap: wrap; gap: .35rem; margin: 0; padding: 0; list-style: none }
.group li { margin: 0 }
.nobody h4 { color: var(--muted-foreground); font-weight: 400 }

.person { display: flex; flex-wrap: wrap; align-items: center; gap: 0 .35rem; padding: .25rem .55rem; border: 1px solid transparent; border-radius: .4rem; background: var(--status-soft) }
.person:has(small) { display: grid }
.person:hover { border-color: var(--status-ink) }
.person :is(b, small) { color: var(--status-ink) }
.person :global(svg) { width: .85rem; color: var(--warning) }
.is-reported .person { border: 1px dashed var(--warning-mark) }
.is-unaccounted .name { color: var(--status-ink); font-weight: 600 }
.person.urgent { --status-ink: var(--destructive-foreground); background: var(--destructive-fill); print-color-adjust: exact }

@media screen and (max-width: 52rem) {
  .storey { grid-template-columns: 1fr }
  .nobody { display: none }
}
