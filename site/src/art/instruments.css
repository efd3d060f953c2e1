path { stroke-linecap: round; stroke-linejoin: round }

.camera { transition: translate 0.6s, scale 0.6s }
.construction { transition: opacity 0.6s }
.faded { opacity: 0.24 }
.stroke { fill: none; stroke: var(--chalk); stroke-width: 1.8 }
.ruled { stroke: var(--gold); stroke-width: 2.4 }

.compass, .straightedge { animation: pick-up 0.25s }
.shade { fill: none; stroke: #000; stroke-width: 7; opacity: 0.2 }
.brass { fill: #e2b455; stroke: #6d4a12; stroke-width: 1.2 }
.steel { fill: #dfe5ea; stroke: #55606a; stroke-width: 0.8 }
.lead { fill: var(--chalk); stroke: #7c7261; stroke-width: 0.8 }
.boxwood { fill: #e9d5a5; fill-opacity: 0.88; stroke: #6d4a12 }
.bevel { stroke: #6d4a12; opacity: 0.35 }
.pencil { fill: #25619c; stroke: #12304f }

@keyframes pick-up {
  from { opacity: 0 }
}
