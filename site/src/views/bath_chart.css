.cell {
  display: flex;
  align-items: center;
  gap: 0.5rem;
  white-space: nowrap;
  --swatch-width: 1.4rem;
  --swatch-height: 1.4rem;
  --swatch-radius: 50%;
}

.flagged { color: var(--flag-ink) }

.waxed {
  padding: 0.1rem 0.6rem;
  border-radius: 1rem;
  color: var(--muted-foreground);
  background: repeating-linear-gradient(135deg, #c99a3c38 0 2px, #c99a3c14 2px 6px);
}
