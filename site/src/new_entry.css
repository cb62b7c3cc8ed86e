.person { display: grid; gap: .35rem }
.person :global(input) { width: 100% }
.days { display: grid; grid-template-columns: repeat(auto-fit, minmax(9rem, 1fr)); gap: 1rem }

.weekdays { display: grid; grid-template-columns: repeat(auto-fit, minmax(3.5rem, 1fr)); width: 100% }
.weekdays label { display: flex; align-items: center; gap: .3rem; min-height: 2.75rem }
