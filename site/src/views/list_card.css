ul { display: grid; grid-template-columns: minmax(0, 1fr); gap: 0.6rem; margin: 0; padding: 0; list-style: none }
li { margin: 0 }

h3 { margin: 0; padding-bottom: 0.3rem; border-bottom: 1px solid var(--border); font-size: 1rem }
h4 { margin: 0 0 0.5rem; font-family: var(--font-sans); font-size: 1.05rem; text-wrap: wrap }
#to-order { gap: 1.25rem }

.kept { display: grid; grid-template-columns: minmax(0, 1fr); gap: 0.4rem; padding-inline-start: 0.75rem; border-inline-start: 3px solid var(--border) }
.kept:has([aria-current="true"]) { border-color: var(--ring) }
.entry { display: flex; align-items: center; gap: 0.25rem }
.entry > div { flex: 1; min-width: 0; overflow-wrap: anywhere }
.note { color: var(--warning); font-weight: 600 }
