.setting { transition: opacity 0.5s }
.dimmed { opacity: 0.55 }

/* The Border's pale shares cover the table, so its lines need an ink that shows on them too. */
.partitioned :global(.faded) { opacity: 0.6 }
.partitioned :global(.faded .stroke) { stroke: #7c7261 }

.key { position: absolute; inset: 100% 0 auto; transition: opacity 0.5s }
.waiting { visibility: hidden; opacity: 0 }

.stages { margin: 0.4rem 0 0; padding-left: 1.3rem; color: var(--faded-ink); line-height: 1.35 }
.stages li { margin: 0.4rem 0; transition: color 0.3s }
.stages [aria-current] { color: var(--wine) }
.stages [aria-current]::marker { font-weight: 700 }

.moral { color: var(--faded-ink); font-size: 0.85rem; line-height: 1.3 }
.second-looks { display: flex; gap: 0.5rem }
.second-looks button { flex: 1 }
