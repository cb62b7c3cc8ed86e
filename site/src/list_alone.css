.list-alone { display: flex; align-items: center; gap: .5rem; color: var(--warning); font-weight: 600 }
