path { stroke-linecap: round; stroke-linejoin: round }

.gauge, .outcry, .place-card, .middle { animation: appear 0.45s backwards }
.outcry { animation-delay: 0.25s }

.tape { stroke-width: 4 }
.arm { stroke-width: 1.5; opacity: 0.7 }
.share { stroke-width: 2; fill-opacity: 0.92 }

text { fill: var(--ink); font-size: 17px; font-weight: 700; text-anchor: middle; dominant-baseline: central }
.place-card rect { stroke: #0006 }
.outcry :is(rect, path) { fill: var(--ivory) }
.outcry text { fill: var(--wine); font-style: italic }

.halo { fill: none; stroke: #1c0f09; stroke-width: 7; opacity: 0.75 }
.ring { fill: none; stroke: var(--gold); stroke-width: 3.5 }
.dot { fill: var(--gold); stroke: #1c0f09 }
.cross { stroke: #dfe9f2; stroke-width: 3.5 }

.legend { display: flex; flex-wrap: wrap; gap: 0.2rem 1.3rem; justify-content: center; font-size: 0.85rem }
.legend :global(span) { display: flex; gap: 0.35rem; align-items: center }
.legend :global(svg) { width: 1.3rem }

@keyframes appear {
  from { opacity: 0 }
}
