header { background: #17303f; color: #f6f1e4; border-bottom: 4px solid #d9ad45 }

.banner, main, footer { max-width: 78rem; margin-inline: auto; padding: 1.25rem clamp(0.75rem, 3vw, 2rem) }

.banner { display: flex; align-items: center; justify-content: space-between; gap: 2rem }
.banner h1 { font-size: clamp(1.4rem, 4vw, 2.3rem); color: inherit }
.banner p { color: #c5d3dc }
.banner a { color: #f3d998; text-decoration: underline }
.banner svg { flex: none; width: 15rem; rotate: -5deg; --steel: #b9c3cc; --steel-edge: #33414d }

main { display: grid; grid-template-columns: 5fr 6fr; gap: 1.25rem; align-items: start }
main > .stack { --gap: 1.25rem; min-width: 0 }

.example { grid-column: 1 / -1; order: -2; padding: 0.6rem 1.25rem; border-radius: 12px; background: var(--selected) }

footer { padding-top: 0; color: var(--muted-foreground); font-size: 0.85rem }

@media (max-width: 56rem) {
  main { grid-template-columns: minmax(0, 1fr) }
  main > .stack { display: contents }
  main.answered > :last-child > :global(:not(#list)) { order: -1 }
  .banner svg { display: none }
}
