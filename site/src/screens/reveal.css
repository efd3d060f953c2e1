.moral { color: var(--faded-ink); font-size: 0.9rem; line-height: 1.35 }
.second-looks { display: flex; gap: 0.5rem }
.second-looks button { flex: 1 }
.stage :global(.legend) { position: absolute; inset: auto 0 -0.9rem }

@media (max-width: 860px) {
  .stage :global(.legend) { position: static }
}
