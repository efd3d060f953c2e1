.playable { cursor: crosshair; touch-action: none; outline: none }
.focus-ring { fill: none; stroke: var(--gold); stroke-width: 3 }
.playable:not(:focus-visible) .focus-ring { display: none }
.beacon { fill: none; stroke: var(--chalk); stroke-width: 3; stroke-dasharray: 5 7; animation: beckon 1.1s infinite alternate }

.watchers ul { display: flex; gap: 0.5rem; margin: 0.6rem 0 0; padding: 0; list-style: none }
.watchers li { display: grid; gap: 0.3rem; flex: 0 1 33%; margin: 0; justify-items: center; align-content: start; text-align: center; font-size: 0.8rem; line-height: 1.2 }
.watchers :global(.cameo) { width: 4rem }

.hint { color: var(--faded-ink); font-size: 0.85rem; text-align: center }
.keys { margin-top: -0.7rem }

/* A computer with no mouse can't hover either, and that's where the keys are needed most. */
@media (pointer: coarse) {
  .keys { display: none }
}

@keyframes beckon {
  to { opacity: 0.25 }
}
