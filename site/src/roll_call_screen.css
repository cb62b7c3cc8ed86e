.roll-call { gap: 1rem }

.standby { display: grid; justify-items: center; gap: .75rem; padding-block: 18vh; text-align: center }
.standby :global(svg) { width: 3rem; height: 3rem; color: var(--muted-foreground) }

.post-choice { justify-content: start; gap: 1rem; width: 100%; height: auto; padding: 1rem 1.25rem; text-align: start; white-space: normal }
.post-choice span { display: grid; gap: .15rem }
.post-choice strong { font-size: 1.15rem }

.post { display: grid; gap: .5rem }
