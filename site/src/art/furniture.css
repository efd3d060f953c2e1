path { stroke-linecap: round; stroke-linejoin: round }

.shadow { fill: #000; stroke: #000; stroke-width: 14; opacity: 0.28; translate: 5px 11px }
.wood { fill: #6b3d26; stroke: #3a1f13; stroke-width: 3 }
.grain { fill: none; stroke: #3a1f13; stroke-width: 1.3; opacity: 0.2 }
.inlay { fill: none; stroke: #d9a860; stroke-width: 1; opacity: 0.55 }

.cushion { fill: #6e1f2a }
.chair-back { fill: none; stroke: #b98c46; stroke-width: 6 }
.sleeves { fill: none; stroke-width: 13 }
.gloves { stroke: var(--ivory); stroke-width: 12 }
