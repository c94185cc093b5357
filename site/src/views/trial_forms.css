.feel { padding: 0.5rem 0.75rem; border: 1px solid var(--border); border-radius: var(--radius); cursor: pointer; width: auto }
.feel:has(:checked) { background: var(--selected); border-color: var(--ring) }
.feel small { display: block; color: var(--muted-foreground) }
