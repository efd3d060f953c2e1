.results { display: grid; gap: 1.2rem; align-content: start; width: min(100%, 62rem); margin-inline: auto; padding: 0 0.6rem 2rem }
article { display: grid; gap: 0.9rem }

header { display: flex; flex-wrap: wrap; gap: 0.3rem 1rem; align-items: end; justify-content: space-between }
h1 { font-size: clamp(1.6rem, 5vw, 2.2rem); font-weight: 400; line-height: 1.1; outline: none }
.total { color: var(--faded-ink); white-space: nowrap }
.total b { color: var(--wine); font-size: 3rem; font-weight: 400; line-height: 1 }

footer { display: flex; flex-wrap: wrap; gap: 0.6rem; align-items: center; justify-content: end }
footer :global(.legend) { margin-right: auto }
