.timeline { display: block; width: 100%; min-width: 8rem; height: 1.6rem; overflow: visible }
line { stroke: var(--border) }
rect { fill: var(--status-soft) }
rect.in-doubt { fill: var(--warning-soft) }
circle.is-seen { fill: var(--success-mark); stroke: var(--card) }
circle.is-reported { fill: var(--card); stroke: var(--warning-mark); stroke-width: 2 }

.doubts { display: block; overflow-wrap: anywhere }

@media (min-width: 48rem) {
  .floor-times :global(.timeline-cell) { width: 60% }
}
