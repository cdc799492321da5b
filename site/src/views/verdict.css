.verdict { display: flex; gap: 0.4rem; margin: 0; font-weight: 600; color: light-dark(#1d6b3a, #7fd69c) }
.verdict :global(svg) { flex: none; margin-top: 0.2em }
.flagged { color: var(--flag-ink) }
