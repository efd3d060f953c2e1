section { display: grid; gap: 0.3rem; align-content: start }
.best { color: #27693f; font-weight: 700 }
.muted { color: var(--faded-ink); font-size: 0.85rem }

.history { display: grid; grid-template-columns: repeat(10, minmax(0, 1fr)); gap: 0.2rem; align-items: end; margin: 0; padding: 0; border-bottom: 1px solid var(--tan); list-style: none }
.history li { display: grid; margin: 0; font-size: 0.8rem; text-align: center }
.history li:last-child { --column: var(--wine); color: var(--wine); font-weight: 700 }
.column { background: var(--column, var(--tan)) }
