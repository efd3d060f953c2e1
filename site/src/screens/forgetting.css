button { justify-self: start; padding-block: 0.3rem; color: var(--faded-ink); font-size: 0.85rem; font-weight: 400; text-decoration: underline }
.alert { padding: 0.3rem 0.6rem; border: 1px solid var(--paper-line); outline: none; background: var(--parchment); color: var(--ink); font-size: 0.95rem; line-height: 1.3 }
