header { display: flex; align-items: center; gap: .5rem }
header hgroup { flex: 1; min-width: 0 }

.statements :global(svg) { flex: none; color: var(--status-ink) }
.statements small { display: block }
.withdrawn { --status-ink: var(--muted-foreground) }
.withdrawn p { color: var(--muted-foreground); text-decoration: line-through }

.choices { display: grid; grid-template-columns: 1fr 1fr; gap: .4rem; width: 100% }
.choices label { display: flex; align-items: center; min-height: 2.75rem; padding: .35rem .6rem; border: 1px solid var(--border); border-radius: var(--radius) }
.choices label:has(:checked) { border-color: var(--warning-mark); background: var(--warning-soft) }
