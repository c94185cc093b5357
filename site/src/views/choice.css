.mark { color: var(--warning); font-weight: 600 }
.mark span { white-space: nowrap }
