.record { display: grid; gap: 0.5rem; min-width: 0 }
h2 { font-size: 1.5rem; font-weight: 400 }
p { color: var(--faded-ink); font-size: 0.9rem }

.pull { display: inline-flex; gap: 0.3rem; align-items: center }
.pull svg { width: min(9.5rem, 32vw) }
.pull span { min-width: 2.8rem; text-align: right }
.scale { stroke: var(--paper-line); stroke-width: 2 }
.bar { stroke: #a34d0e; stroke-width: 9 }
.away { stroke: #2b6486 }
circle { fill: var(--gold); stroke: var(--ink); stroke-width: 1.5 }
.cross { stroke: var(--ink); stroke-width: 2.5 }
.record :global(:is(table, thead, tbody, tr, th, td)) { border-color: var(--paper-line); background: none }
