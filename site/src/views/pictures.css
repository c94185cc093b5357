.pointer { fill: none; stroke: var(--primary-text); stroke-width: 1.5 }
text.count { fill: var(--primary-text); font-weight: 700 }
