.score { display: flex; gap: 1rem; align-items: center; justify-content: space-between }
.score p:last-child { display: grid; gap: 0.15rem; justify-items: end }
.points, .unscored { color: var(--faded-ink); white-space: nowrap }
.points b { color: var(--ink); font-size: 2.6rem; font-weight: 400; line-height: 1 }
.miss { color: var(--faded-ink); font-size: 0.85rem }

.objection { display: grid; grid-template-columns: 3.4rem 1fr; gap: 0.1rem 0.8rem; align-items: center; margin: 0; padding: 0.7rem 0.8rem; border-radius: 6px; background: #ecdfc2 }
.objection :global(.cameo) { grid-row: span 2 }
blockquote { margin: 0; padding: 0; border: 0; color: inherit; font-size: 0.95rem; font-style: italic; line-height: 1.3 }
figcaption { margin: 0; color: var(--faded-ink); font-size: 0.8rem }

ul { margin: 0.2rem 0 0; padding: 0; list-style: none; font-size: 0.92rem }
li { display: flex; gap: 0.5rem; align-items: center; margin: 0 }
li b { margin-left: auto; font-weight: inherit; font-variant-numeric: tabular-nums }
.slighted { color: var(--wine); font-weight: 700 }
.swatch { width: 0.75rem; height: 0.75rem; border: 1px solid #0005; border-radius: 50% }
