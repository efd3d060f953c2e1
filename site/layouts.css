/* Every limit on the window's size is in this file.

   A course, a verdict and the invitation have one of three layouts:
   - Wide is the usual one, with the table on the left and a menu card beside it.
   - Upright is for a portrait window up to 860 wide. The table goes between two halves of the card.
   - Sideways is for a landscape window up to 560 high. It's Wide with smaller type.

   Some parts also change at limits of their own:
   - The verdict is short when it's Upright, and in a landscape window up to 640 high.
   - The guests' portraits and a warm-up's list of figures go, up to 860 wide or 560 high.
   - The masthead is smaller up to 600 wide or 560 high, and has two rows up to 600 wide.
   - The table's labels and lines are enlarged up to 560 wide or 560 high.
   - A card's tiles are in two columns up to 760 wide. Above that the record is a table, whose
     headings wrap up to 1060.

   The other sheets come after this one, so a rule here only overrides theirs if its selector is
   more specific. The tests in screens/reveal.tests try a verdict on each side of its limits. */

/* Wide. */
:root { --font-size: 17px }

.course {
  --card-width: min(24rem, 44vw);

  display: grid;
  grid-template-columns: minmax(0, calc((100dvh - 6.5rem) * 800 / 720)) var(--card-width);
  gap: 1.5rem;
  place-content: center;
  align-items: center;
  padding: 0 1.5rem 0.75rem;
}

.stage { position: relative; user-select: none; -webkit-user-select: none }
.stage > svg { display: block; width: 100%; overflow: visible }

.brief { display: grid; gap: 0.3rem }
.brief h1 { font-size: 2rem; font-weight: 400; line-height: 1.1 }
.instruction { font-size: 1.08rem; line-height: 1.4 }
.notes { display: grid; gap: 0.9rem; margin-top: 0.9rem; padding-top: 0.9rem; border-top: 1px solid var(--paper-line) }

/* Upright. */
@media (max-width: 860px) and (orientation: portrait) {
  .course { grid-template-columns: minmax(0, 36rem); gap: 0.6rem; align-content: start; padding: 0 0.6rem 1rem }
  .course .stage { order: 1; overflow: clip; margin-inline: -0.6rem; padding-block: 0.4rem }
  .course .menu-card { display: contents }
  .brief, .notes { padding: 0.8rem 1rem; border-radius: 3px; background: var(--paper); z-index: 1 }
  .brief h1 { font-size: 1.5rem }
  .instruction { font-size: 0.95rem }
  .notes { order: 2; margin: 0; border: 0 }
}

/* Sideways. The table stays put while the card scrolls. */
@media (max-height: 560px) and (orientation: landscape) {
  :root { --font-size: 14px }
  .course { align-items: start }
  .course .stage { position: sticky; top: 1rem }
}

/* Beside a verdict that's taller than the window, the table and its legend still stay in view. */
@media (orientation: landscape) {
  .revealed .stage { position: sticky; bottom: 2rem }
}

/* The short verdict lets a phone show the table and the objection at once, whichever way up it is. */
@media (max-width: 860px) and (orientation: portrait), (max-height: 640px) and (orientation: landscape) {
  .revealed .brief { grid-template-columns: auto 1fr; gap: 0.3rem 0.8rem; align-items: center }
  .revealed .brief h1 { grid-area: 1 / 1; font-size: 1.25rem }
  .revealed .brief .eyebrow { line-height: 1.2; text-align: right }
  .revealed .brief .alert { grid-column: span 2 }
  .revealed .instruction { display: none }
  .revealed .notes { gap: 0.5rem; padding-top: 0.5rem }
  .revealed .points b { font-size: 2.2rem }
  .revealed .score p:last-child { display: flex; flex-wrap: wrap; gap: 0 0.5rem; align-items: center; justify-content: end }
  .revealed .objection { grid-template-columns: 2.8rem 1fr; gap: 0 0.6rem; padding: 0.4rem 0.6rem }
}

/* When it's Upright, the table leaves room for all the rest down to the objection, and for the
   button, even where a wide font makes them wrap. */
@media (max-width: 860px) and (orientation: portrait) {
  .revealed { row-gap: 0.2rem }
  .revealed .stage > svg { max-height: calc(100dvh - 24rem) }
  .revealed:has(.alert) .stage > svg { max-height: calc(100dvh - 26.5rem) }
  .revealed .key { position: static }
  .revealed .brief { padding-block: 0.3rem }
}

/* In a landscape window, the short verdict has a wider card with less padding. */
@media (max-height: 640px) and (orientation: landscape) {
  .revealed { --card-width: min(24rem, 58vw); column-gap: 0.75rem; padding-inline: 0.6rem }
  .revealed .menu-card { padding: 0.6rem 0.9rem 0.9rem; outline-offset: -4px }
  .revealed .notes { margin-top: 0; padding-top: 0.3rem; border: 0 }
}

/* While a piece is being placed, a small window leaves out what the table already shows. */
@media (max-width: 860px), (max-height: 560px) {
  .watchers, .readout { display: none }
}

/* The masthead. */
@media (max-width: 600px), (max-height: 560px) {
  .hall .masthead { padding: 0.5rem 0.8rem; font-size: 0.8rem }
  .masthead a { font-size: 0.95rem }
  .masthead li { width: 1.6rem; height: 1.6rem; font-size: 0.7rem }
}

@media (max-height: 560px) {
  .hall .masthead { padding-block: 0.3rem; line-height: 1.15 }
}

@media (max-width: 600px) {
  .hall .masthead { grid-template-columns: auto 1fr }
  .masthead ol { grid-area: 2 / 1 / 3 / 3 }
}

/* The table is half the size on a phone, but its labels and lines still have to be read. */
@media (max-width: 560px), (max-height: 560px) {
  .stage .label { scale: 1.35 }
  .stage .stroke { stroke-width: 3.2 }
}

/* A card's tiles. */
@media (max-width: 760px) {
  .results .tiles { grid-template-columns: 1fr 1fr; gap: 0.5rem }
  .tile .caption { padding-inline: 0.4rem }
  .tile .sight { padding-inline: 0.4rem; font-size: 0.68rem }
}

/* Where the record's rows aren't cards, words wrap and the bar gives way, so that all six columns fit. */
@media (min-width: 761px) {
  .record td:first-child { white-space: normal }
  .record .pull svg { width: min(8rem, 11vw) }
}

@media (min-width: 761px) and (max-width: 1060px) {
  .record :is(th, th button) { height: auto; white-space: normal }
  .record th button { padding-block: 0.3rem; line-height: 1.2; text-align: inherit }
}
