.comparison { font-size: 1.1rem; font-style: italic }
.message { order: 1; width: 100%; font-size: 0.9rem }
.message:empty { position: absolute; width: 0 }
.letter { padding: 0.4rem 0.7rem; border-radius: 4px; background: #fffaf0; overflow-wrap: anywhere; user-select: all }
