.setting { transition: opacity 0.5s }
.dimmed { opacity: 0.55 }

/* The Border's pale shares cover the table, so its lines need an ink that shows on them too. */
.partitioned :global(.faded) { opacity: 0.6 }
.partitioned :global(.faded .stroke) { stroke: #7c7261 }

.key { position: absolute; inset: 100% 0 auto; transition: opacity 0.5s }
.waiting { visibility: hidden; opacity: 0 }

.stages { margin: 0.4rem 0 0; padding-left: 1.3rem; color: var(--faded-ink); line-height: 1.35 }
.stages li { margin: 0.4rem 0; transition: color 0.3s }
.stages [aria-current] { color: var(--wine) }
.stages [aria-current]::marker { font-weight: 700 }

.moral { color: var(--faded-ink); font-size: 0.85rem; line-height: 1.3 }
.second-looks { display: flex; gap: 0.5rem }
.second-looks button { flex: 1 }

/* A phone shows the table and the verdict at once, whichever way up it is. */
@media (max-width: 860px) and (orientation: portrait), (max-height: 640px) and (orientation: landscape) {
  .course :global(.brief) { grid-template-columns: auto 1fr; gap: 0.3rem 0.8rem; align-items: center }
  .course :global(.brief h1) { grid-area: 1 / 1; font-size: 1.25rem }
  .course :global(.brief .eyebrow) { line-height: 1.2; text-align: right }
  .course :global(.brief .alert) { grid-column: span 2 }
  .instruction { display: none }
  .notes { gap: 0.5rem; padding-top: 0.5rem }
}

/* The table leaves room for all the rest down to the objection, and for the button, even where a
   wide font makes them wrap. */
@media (max-width: 860px) and (orientation: portrait) {
  .course { row-gap: 0.2rem }
  .stage > svg { max-height: calc(100dvh - 24rem) }
  .course:has(:global(.alert)) .stage > svg { max-height: calc(100dvh - 26.5rem) }
  .key { position: static }
  .course :global(.brief) { padding-block: 0.3rem }
}

/* Beside a card that's taller than the window, the table and its legend still stay in view. */
@media (orientation: landscape) {
  .course .stage { position: sticky; bottom: 2rem }
}

@media (max-height: 640px) and (orientation: landscape) {
  .course { --card-width: min(24rem, 58vw); column-gap: 0.75rem; padding-inline: 0.6rem }
  .menu-card { padding: 0.6rem 0.9rem 0.9rem; outline-offset: -4px }
  .notes { margin-top: 0; padding-top: 0.3rem; border: 0 }
}
