.comparison { font-size: 1.1rem; font-style: italic }
.message { order: 1; width: 100%; font-size: 0.9rem }
.message:empty { position: absolute; width: 0 }
.letter { width: 100%; min-height: 0; padding: 0.4rem 0.7rem; background: var(--ivory); font: inherit; field-sizing: content; resize: none }
