.mark { color: var(--warning); font-weight: 600 }
