.invitation { grid-row: span 2; padding-top: 1rem }
.invitation h1 { margin-bottom: 0.3rem; color: var(--wine); font-size: clamp(1.9rem, 4vw, 2.7rem); font-style: italic }

ol { margin: 0; padding-left: 1.3rem; font-size: 0.95rem }
li { margin: 0.15rem 0 }
li::marker { color: var(--wine) }
.advice { font-size: 0.95rem; font-style: italic }

form { display: grid; grid-template-columns: minmax(0, 1fr) auto; gap: 0.4rem; margin: 0 }
form > * { margin: 0 }
label { grid-column: span 2; color: var(--faded-ink); font-size: 0.85rem; font-weight: 400 }
input { width: 100%; border-color: #a8936a; background: var(--ivory) }

nav { display: grid; grid-template-columns: repeat(4, 1fr); gap: 0 0.5rem; font-size: 0.9rem }
nav p { grid-column: span 4; color: var(--faded-ink); font-size: 0.85rem }
nav a { padding-block: 0.15rem }
