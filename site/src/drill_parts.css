.banner {
  display: flex; flex-wrap: wrap; align-items: center; gap: .5rem 1.25rem;
  padding: 1.25rem 1.1rem .85rem; border-radius: var(--radius); color: white;
  background: repeating-linear-gradient(135deg, #facc15 0 12px, #14213a 12px 24px) top / 100% 7px no-repeat, #14213a;
}
.banner hgroup { flex: 1 1 11rem; min-width: 0 }
.banner h1 { font-size: clamp(1.15rem, 3vw, 1.6rem) }
.banner p { color: #c5d0e3 }
.banner :global(.clock) { min-height: 1lh; font-size: clamp(1.7rem, 5vw, 2.6rem); font-weight: 700; line-height: 1.1; font-variant-numeric: tabular-nums }

.tally-bar { display: flex; height: .65rem; min-width: 6rem; overflow: hidden; border-radius: 1rem; print-color-adjust: exact }
.tally-bar span { background: var(--status-fill); transition: flex-grow .3s }

.badge { color: var(--status-ink); background: var(--status-soft) }

.totals { display: grid; grid-template-columns: repeat(3, 1fr); gap: .6rem }
.totals > div { display: flex; flex-wrap: wrap; align-items: baseline; align-content: space-between; gap: 0 .6rem; padding: .75rem clamp(.6rem, 2vw, 1.1rem); border-radius: var(--radius); color: var(--status-ink); background: var(--status-soft) }
.totals > .nobody { color: var(--muted-foreground); background: var(--muted) }
.totals dt { display: flex; align-items: center; gap: .35rem; width: 100%; color: inherit; font-weight: 600 }
.totals dd { margin: 0 }
.totals .figure { font-size: 2.6rem; font-weight: 700; line-height: 1.15; font-variant-numeric: tabular-nums }

.stations { display: flex; flex-wrap: wrap; gap: .75rem 2.5rem; padding: 0; list-style: none }
.stations li { display: flex; align-items: center; gap: .6rem; margin: 0 }
.stations div { display: grid }
