@import "stet/look";

@palette { color: #1f5f8b; gray: warm }

:root {
  --radius: 8px;
  --font-size: 0.9375rem;
  --font-heading: Rockwell, "Roboto Slab", Georgia, "DejaVu Serif", serif;
  --paper: light-dark(#f3efe6, #141413);
  --steel: light-dark(#c3cad1, #6c7782);
  --steel-edge: light-dark(#3d4852, #cdd5dc);
  --brass: light-dark(#ecc871, #94742a);
  --brass-edge: light-dark(#745512, #f3d998);
}

html, body { background: var(--paper) }

/* The parts of every drawing. */
.steel { fill: var(--steel); stroke: var(--steel-edge); stroke-linejoin: round }
.brass { fill: var(--brass); stroke: var(--brass-edge); stroke-linejoin: round }
.hole { fill: var(--card); stroke: var(--steel-edge) }

.card { background: var(--card); min-width: 0 }
.card h2 { font-size: 1.2rem }
.card p { margin: 0 }
.card form footer { border: 0; padding: 0 }

/* These can hold a bolt's name, which may be one long word. */
.card h2, .toast, dialog { overflow-wrap: anywhere }

.drawing { display: block; width: 100%; background: var(--muted); border-radius: var(--radius) }
.drawing text { fill: var(--foreground); text-anchor: middle }

/* On a phone, the tables wrap instead of scrolling sideways. */
@media (max-width: 34rem) {
  .card { padding: 0.9rem }
  .card :is(th, td) { padding-inline: 0.3rem; min-width: 0; font-size: 0.85rem }
  .card th, .card th * { white-space: normal }
  .card th button { padding-inline: 0; margin-inline: 0 }
  .card th svg { display: none }
}
