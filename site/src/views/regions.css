.regions { display: grid; gap: 2px; margin: 0 -0.5rem; padding: 0; list-style: none }

li {
  display: grid;
  grid-template-columns: minmax(0, 1fr) auto auto auto;
  align-items: center;
  gap: 0.5rem;
  margin: 0;
  padding: 0.5rem;
  border-radius: var(--radius);
  color: var(--muted-foreground);
}

li.selected { background: var(--muted); box-shadow: inset 0 0 0 1.5px var(--primary-text) }
li.flagged { background: var(--flag-tint); color: var(--flag-ink) }

.plain {
  display: flex;
  align-items: center;
  justify-content: start;
  gap: 0.75rem;
  color: var(--foreground);
  text-align: start;
}

.plain strong, .mix { overflow-wrap: anywhere }
.mix { display: block; color: var(--muted-foreground); line-height: 1.3 }
.outcome { --swatch-radius: 50% }

.remedies { grid-column: 1 / -1; display: flex; flex-wrap: wrap; gap: 0.4rem }
.remedies p { flex-basis: 100%; font-weight: 500 }
