@import "stet/look";
@import "./layouts.css";

@palette { color: #8a2433; gray: warm }

:root {
  --font-sans: "Iowan Old Style", "Palatino Linotype", Palatino, Georgia, "Liberation Serif", serif;
  --font-heading: var(--font-sans);
  --radius: 6px;

  --carpet: #12302f;
  --paper: #f8f0dd;
  --ivory: #fffaf0;
  --parchment: #f0e5cb;
  --tan: #c4b088;
  --ink: #2b1d16;
  --faded-ink: #6a5647;
  --paper-line: #dcccaa;
  --chalk: #fdf6e3;
  --gold: #f2cd6b;
  --wine: #8a2433;
}

/* The hall is the body. Without an overflow here, its `clip` would stop the window from scrolling. */
html { overflow: auto; background: var(--carpet) }

@media (prefers-reduced-motion: reduce) {
  * { animation: none !important; transition: none !important }
}

.hall {
  display: grid;
  grid-template: auto 1fr / minmax(0, 1fr);
  min-height: 100dvh;
  overflow: clip;
  background: radial-gradient(ellipse at 38% 45%, #1f4b46, var(--carpet) 55%, #0a1d1e);
  color: var(--chalk);
}

.hall :where(header, main) :is(h1, h2, h3, p) { margin-block: 0 }

.eyebrow { color: var(--faded-ink); font-size: 0.72rem; letter-spacing: 0.09em; text-transform: uppercase }
.ivory { border: 1px solid var(--tan); background: var(--ivory); color: var(--ink) }
.ivory:is(:hover, [aria-pressed="true"]) { background: var(--gold) }

/* The main button stays in view, so that giving it the focus never scrolls the table away. */
.hall .onward { position: sticky; bottom: 0.5rem; width: 100%; min-height: 2.8rem; box-shadow: 0 0 0 0.5rem var(--paper); font-size: 1.05rem }

.menu-card {
  position: relative;
  padding: 1.5rem;
  border-radius: 3px;
  outline: 1px solid var(--paper-line);
  outline-offset: -8px;
  background: var(--paper);
  color: var(--ink);
  box-shadow: 0 14px 40px #0007;
}

/* A card's panels sit side by side where there's room. One that's about a sight takes its color. */
.panels { display: grid; grid-template-columns: repeat(auto-fit, minmax(16rem, 1fr)); gap: 0.7rem }
.panels > section { padding: 0.45rem 0.8rem; border-top: 2px solid var(--sight, var(--wine)); background: var(--parchment); font-size: 0.95rem }
.panels h2 { color: var(--sight, var(--wine)); font-size: 1rem }

dialog.confirm { background: var(--paper); color: var(--ink) }
.confirm-buttons :not(.danger) { border: 1px solid var(--tan); background: var(--ivory) }
.confirm-buttons .danger { background: var(--wine) }

.sight { padding: 0.1rem 0.6rem; border-radius: 1rem; background: var(--sight); color: #fff; font-size: 0.8rem; white-space: nowrap }
.keen { --sight: #27693f }
.close { --sight: #2b6486 }
.middling { --sight: #a34d0e }
.astray { --sight: #6d6158 }
