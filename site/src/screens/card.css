.results { display: grid; gap: 1.2rem; align-content: start; width: min(100%, 62rem); margin-inline: auto; padding: 0 0.6rem 2rem }
article { display: grid; gap: 0.9rem }
.forgotten { padding-top: 1rem }

header { display: flex; flex-wrap: wrap; gap: 0.3rem 1rem; align-items: end; justify-content: space-between }
h1 { font-size: clamp(1.6rem, 5vw, 2.2rem); font-weight: 400; line-height: 1.1; outline: none }
.total { color: var(--faded-ink); white-space: nowrap }
.total b { color: var(--wine); font-size: 3rem; font-weight: 400; line-height: 1 }

.findings { display: grid; grid-template-columns: repeat(auto-fit, minmax(16rem, 1fr)); gap: 0.7rem }
.findings section { padding: 0.45rem 0.8rem; border-top: 2px solid var(--sight); background: #f0e5cb; font-size: 0.95rem }
.findings h2 { color: var(--sight); font-size: 1rem }
.findings ul { margin: 0; padding: 0 }
.findings li { display: inline }
.findings li:not(:last-child)::after { content: " · " }

.tiles { display: grid; grid-template-columns: repeat(4, 1fr); gap: 0.7rem; margin: 0; padding: 0; list-style: none }
.five { grid-template-columns: repeat(auto-fill, minmax(10rem, 1fr)) }
.tiles li { display: grid; margin: 0 }
.tile { display: grid; grid-template: auto 1fr / minmax(0, 1fr); gap: 0; overflow: hidden; padding: 0; border-radius: 5px; text-align: left; white-space: normal }
.tile > svg { width: 100%; height: 8.2rem; background: var(--carpet) }
.wood { fill: #7b482d }
.yours { fill: #35c8ff; stroke: #1c0f09; stroke-width: 1.5 }
/* At this size, a bright dish would only blur the marks that lie on it. */
.tile :global(.piece:not(:has(.cloth))) { opacity: 0.35 }
.caption { display: grid; grid-template-columns: 1fr auto; gap: 0.15rem 0.3rem; align-items: center; justify-items: start; padding: 0.35rem 0.6rem }
.relation { grid-column: span 2; font-size: 0.88rem; line-height: 1.2 }
.theirs { grid-column: span 2; color: var(--faded-ink); font-size: 0.8rem }
.earned { font-size: 1.25rem; font-weight: 400; line-height: 1 }

footer { display: flex; flex-wrap: wrap; gap: 0.6rem; align-items: center; justify-content: end }
footer :global(.legend) { margin-right: auto }

@media (max-width: 760px) {
  article { padding: 1.2rem 1rem }
  .tiles { grid-template-columns: 1fr 1fr; gap: 0.5rem }
  .caption { padding-inline: 0.4rem }
  .caption .sight { padding-inline: 0.4rem; font-size: 0.68rem }
}
