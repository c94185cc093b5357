section { --tone: var(--warning); border-top: 5px solid var(--warning-mark) }
section.found { --tone: var(--success); border-top-color: var(--success-mark) }

hgroup p { color: var(--tone); font-weight: 700 }
hgroup h2 { font-family: var(--font-heading); font-size: 1.5rem }
hgroup h2.size { font-size: clamp(2rem, 6vw, 3.25rem); line-height: 1.15 }

#order { padding: 0.75rem 1rem; border-radius: var(--radius); background: var(--selected) }
#order strong { font-size: 1.25rem }

dl { display: grid; grid-template-columns: repeat(3, auto); gap: 1rem; margin: 0 }
dl > div { display: block }
dt { color: var(--muted-foreground); font-size: 0.85rem }
dd { margin: 0 }
dt + dd { font-weight: 700 }
