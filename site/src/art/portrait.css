path { stroke-linecap: round; stroke-linejoin: round }

.cameo { width: 100%; overflow: visible; filter: drop-shadow(0 0 1px #2b1d16b0) }
.whites { stroke: #fff; stroke-width: 11 }
.pupils { stroke: #22150f; stroke-width: 5.5 }
.lids, .brows, .mouth { fill: none; stroke: #2b1a14; stroke-width: 2 }
.flush { stroke: #e5402f; stroke-width: 7; opacity: 0.7 }
.whiskers { stroke: var(--ivory); stroke-width: 1 }
.pearls { fill: none; stroke: var(--ivory); stroke-width: 4.5; stroke-dasharray: 0 5.4 }

.furious { animation: fume 0.16s 6 alternate }
.furious .brows { stroke-width: 3.2 }
.furious .mouth { fill: #7c1414 }

@keyframes fume {
  from { rotate: -7deg }
  to { rotate: 7deg }
}
