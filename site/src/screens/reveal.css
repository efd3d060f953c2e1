.setting { transition: opacity 0.5s }
.dimmed { opacity: 0.55 }

.key { position: absolute; inset: auto 0 -1.1rem; transition: opacity 0.5s }
.waiting { visibility: hidden; opacity: 0 }

.stages { margin: 0.4rem 0 0; padding-left: 1.3rem; color: var(--faded-ink); line-height: 1.35 }
.stages li { margin: 0.4rem 0; transition: color 0.3s }
.stages [aria-current] { color: var(--wine) }
.stages [aria-current]::marker { font-weight: 700 }

.moral { color: var(--faded-ink); font-size: 0.85rem; line-height: 1.3 }
.second-looks { display: flex; gap: 0.5rem }
.second-looks button { flex: 1 }

@media (max-width: 860px) and (orientation: portrait) {
  .key { position: static }
}
