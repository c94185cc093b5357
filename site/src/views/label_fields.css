.columns { --column-width: 9rem; --gap: 1rem; align-items: start }
.entry { display: grid; gap: 0.35rem }
.entry small { color: var(--muted-foreground) }
