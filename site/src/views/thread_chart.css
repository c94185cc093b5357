figure { margin: 0 }
figure > p { padding-block: 0.3rem; text-align: center; color: var(--muted-foreground) }
figure > p strong { color: var(--foreground) }
figure > div { -webkit-tap-highlight-color: transparent; user-select: none }
#chart { display: block; width: 100% }
figcaption { justify-content: center; --gap: 0.25rem 1rem }
figcaption span { display: flex; align-items: center; gap: 0.3rem }
figcaption svg { width: 0.9rem }

text { text-anchor: middle; dominant-baseline: central; fill: var(--muted-foreground) }

.axes rect { fill: var(--muted) }
.axes path { stroke: var(--border) }

.band { fill: var(--success-mark); fill-opacity: 0.17; animation: appear 0.9s }

.metric { fill: light-dark(#1f6fb0, #6db3ec) }
.inch { fill: light-dark(#c8571b, #f59a63) }
.british { fill: light-dark(#6f3fa8, #c3a2f0) }
.rare { fill: light-dark(#b02a6b, #f08fbd) }

.dot { stroke: var(--card); stroke-width: 0.6; cursor: pointer }
.dot.out { opacity: 0.35 }
.ring { fill: none; stroke: var(--foreground); stroke-width: 1.5 }

.names { animation: appear 0.9s }
.names text:not(.out) { fill: var(--foreground); font-weight: 700 }

@media (prefers-reduced-motion: no-preference) {
  .dot { transition: transform 0.6s ease-in-out, opacity 0.6s }
}

@keyframes appear { 0%, 60% { opacity: 0 } }
