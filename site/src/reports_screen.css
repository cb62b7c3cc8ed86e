.row-link { color: var(--primary-text); font-weight: 600; text-decoration: underline }
