.columns { --column-width: 11rem; --gap: 1rem; align-items: start }
.entry { display: grid; gap: 0.35rem }
.entry small { color: var(--muted-foreground) }
.entry input { font-size: 1.15rem; font-variant-numeric: tabular-nums }
.with-unit { display: flex; align-items: center; gap: 0.5rem }
.with-unit input { flex: 1; width: 0 }
