h3 { font-size: 1rem }
figcaption { display: grid; gap: 0.25rem; margin-top: 0.4rem; color: inherit }
.damage, .lost { font-weight: 600 }
.lost, .dye-taken { overflow-wrap: anywhere }

.stakes { flex: 1 1 16rem; display: grid; align-content: center; overflow-wrap: anywhere }
.stakes small { color: var(--flag-ink) }

.short {
  margin: 0;
  padding: 0.35rem 0.6rem;
  border-radius: var(--radius);
  background: var(--flag-tint);
  color: var(--flag-ink);
  overflow-wrap: anywhere;
}

.waxings { display: flex; flex-wrap: wrap; gap: 0.4rem; --stencil-size: 2.25rem }
.waxings small { display: block; color: var(--muted-foreground); line-height: 1.1 }

.waxings label {
  display: flex;
  align-items: center;
  gap: 0.5rem;
  margin: 0;
  padding: 0.35rem 0.7rem;
  border: 1px solid var(--border);
  border-radius: var(--radius);
  cursor: pointer;
}

.waxings input { margin: 0; align-self: center }
.waxings label:has(:checked) { border-color: var(--flag-ink); background: var(--flag-tint) }

.revised-steps { display: flex; flex-wrap: wrap; gap: 0.3rem; margin: -0.5rem 0 0; padding: 0 }

.revised-steps li {
  display: flex;
  align-items: center;
  gap: 0.35rem;
  margin: 0;
  padding: 0.15rem 0.6rem;
  border-radius: 1rem;
  background: var(--muted);
}

@media (width < 36rem) {
  .stack > .comparison { grid-auto-flow: row }
  figure { display: grid; grid-template-columns: 2fr 3fr; align-items: start; gap: 0.75rem }
  figcaption { margin: 0 }
}
