.masthead { z-index: 1; display: grid; grid-template-columns: 1fr auto 1fr; gap: 0.3rem 1rem; align-items: center; padding: 0.7rem 1.5rem }
a { justify-self: start; color: var(--gold); font-size: 1.15rem; font-style: italic; text-decoration: none }
p { text-align: right }

ol { display: flex; gap: 0.35rem; justify-content: center; margin: 0; padding: 0; list-style: none }
li { display: grid; place-items: center; width: 1.9rem; height: 1.9rem; margin: 0; border: 1px solid #fff6; border-radius: 50%; background: var(--sight, none); font-size: 0.8rem }
.unserved { border-color: #fff3 }
[aria-current] { border: 2px solid var(--gold) }
