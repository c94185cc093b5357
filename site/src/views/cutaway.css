figure { margin: 0; --gap: 0.75rem }
figcaption { color: var(--foreground); font-size: inherit; min-height: 2lh }

svg.drawing text { font-size: 12px; font-weight: 700; text-anchor: start }
.clash { fill: var(--destructive); fill-opacity: 0.25; stroke: var(--destructive); stroke-width: 2 }

.controls { display: flex; align-items: center; gap: 0.75rem; white-space: nowrap }
.controls input { flex: 1; width: 0 }
.controls span { min-width: 4.2em; text-align: end; font-variant-numeric: tabular-nums }
