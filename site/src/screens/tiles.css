.tiles { display: grid; grid-template-columns: repeat(4, 1fr); gap: 0.7rem; margin: 0; padding: 0; list-style: none }
.five { grid-template-columns: repeat(auto-fill, minmax(10rem, 1fr)) }
.tiles li { display: grid; margin: 0 }
.tile { display: grid; grid-template: auto 1fr / minmax(0, 1fr); gap: 0; overflow: hidden; padding: 0; border-radius: 5px; text-align: left; white-space: normal }
.tile > :global(svg) { width: 100%; height: 8.2rem; background: var(--carpet) }
/* At this size, a bright dish would only blur the marks that lie on it. */
.tile :global(.piece:not(:has(.cloth))) { opacity: 0.35 }
.caption { display: grid; grid-template-columns: 1fr auto; gap: 0.15rem 0.3rem; align-items: center; justify-items: start; padding: 0.35rem 0.6rem }
.relation { grid-column: span 2; font-size: 0.88rem; line-height: 1.2 }
.theirs { grid-column: span 2; color: var(--faded-ink); font-size: 0.8rem }
.earned { font-size: 1.25rem; font-weight: 400; line-height: 1 }
