p.changed-dye {
  margin: 0;
  padding: 0.35rem 0.6rem;
  border-radius: var(--radius);
  background: var(--flag-tint);
  color: var(--flag-ink);
  overflow-wrap: anywhere;
}
