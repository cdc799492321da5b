.verdict {
  display: flex;
  gap: 0.4rem;
  margin: 0;
  font-weight: 600;
  color: light-dark(#1d6b3a, #7fd69c);
}

.verdict :global(svg) { flex: none; margin-top: 0.2em }
.flagged { color: var(--flag-ink) }

.shortfalls {
  display: grid;
  gap: 0.4rem;
  margin: 0;
  padding: 0;
  --swatch-width: 1.5rem;
  --swatch-height: 1.5rem;
}

.shortfalls:empty { display: none }

.shortfalls li {
  display: flex;
  flex-wrap: wrap;
  align-items: center;
  gap: 0.1rem 0.4rem;
  margin: 0;
}
