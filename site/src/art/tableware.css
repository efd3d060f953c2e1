path, circle { stroke-linecap: round; stroke-linejoin: round }

.piece { filter: drop-shadow(2px 4px 2px #0007) }
.track { stroke: var(--gold); stroke-width: 4; opacity: 0.75 }
.rail { stroke: #d9a860; stroke-width: 6 }
.stud { fill: var(--gold); stroke: #7a5518; stroke-width: 1.5 }

.china { fill: var(--ivory); stroke: #b9b2a6; stroke-width: 1 }
.handle { stroke: var(--ivory); stroke-width: 8 }
.glaze { fill: none; stroke: #3a6cb5; stroke-width: 3.5; stroke-dasharray: 1 5.6 }
.knob { fill: #3a6cb5 }
.lumps { fill: #fff; stroke: #c9bfae; stroke-width: 1.2 }

.cloth { fill: #a82f41; fill-opacity: 0.85; stroke: var(--ivory); stroke-width: 1.5 }
.lace { fill: none; stroke: var(--ivory); stroke-width: 3; stroke-dasharray: 0 7; opacity: 0.8 }
.cloth, circle.lace { animation: unfold 0.7s ease-out }

.icing { fill: #f4a9bb }
.cream { fill: none; stroke: var(--ivory); stroke-width: 5; stroke-dasharray: 0 7.85 }
.cut { stroke: #6b2b2b; stroke-width: 2 }
.cherry { fill: #c32b3d }
.pennant { fill: #d8414f; stroke: var(--ivory); stroke-width: 2 }

.glow { fill: #ffd76b; opacity: 0.16 }
.flame { fill: #ffb238; stroke: #fff1b8; stroke-width: 1 }
.ribbon { stroke: #d8414f; stroke-width: 8 }
.thread { stroke: #ffd9d4; stroke-width: 1 }
.rosette { fill: #d8414f; stroke: #d8414f; stroke-width: 9; stroke-dasharray: 0 8.8 }

.runner { stroke: #a82f41; stroke-width: 56; opacity: 0.85 }
.hem, .guests-edge { stroke: var(--ivory); stroke-width: 3.5 }

@keyframes unfold {
  from { r: 20px }
}
