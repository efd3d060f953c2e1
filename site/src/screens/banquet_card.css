.findings { display: grid; grid-template-columns: repeat(auto-fit, minmax(16rem, 1fr)); gap: 0.7rem }
.findings section { padding: 0.45rem 0.8rem; border-top: 2px solid var(--sight); background: #f0e5cb; font-size: 0.95rem }
.findings h2 { color: var(--sight); font-size: 1rem }
.findings ul { margin: 0; padding: 0 }
.findings li { display: inline }
.findings li:not(:last-child)::after { content: " · " }
