@import "stet/look";

@palette { color: #8a2433; gray: warm }

:root {
  --font-sans: "Iowan Old Style", "Palatino Linotype", Palatino, Georgia, "Liberation Serif", serif;
  --font-heading: var(--font-sans);
  --font-size: 17px;
  --radius: 6px;

  --carpet: #12302f;
  --paper: #f8f0dd;
  --ink: #2b1d16;
  --faded-ink: #6a5647;
  --paper-line: #dcccaa;
  --chalk: #fdf6e3;
  --gold: #f2cd6b;
  --wine: #8a2433;
}

body {
  min-height: 100dvh;
  background: radial-gradient(ellipse at 38% 45%, #1f4b46, var(--carpet) 55%, #0a1d1e) fixed var(--carpet);
  color: var(--chalk);
}

@media (prefers-reduced-motion: reduce) {
  * { animation: none !important; transition: none !important }
}
