.motifs { display: flex; flex: 1 1 28rem; gap: 0.25rem; overflow-x: auto; padding: 2px }

.motifs button {
  display: grid;
  flex: none;
  grid-template-columns: 3.25rem;
  justify-content: center;
  justify-items: center;
  gap: 0.2rem;
  width: 5.75rem;
  padding: 0.4rem 0 0.2rem;
  border-radius: var(--radius);
}

.motifs button:hover { background: var(--card) }

.motifs button[aria-pressed="true"] {
  background: var(--card);
  box-shadow: 0 0 0 1.5px var(--primary-text);
}

.motifs small { max-width: 5.5rem; overflow: hidden; text-overflow: ellipsis; white-space: nowrap }

.blank {
  display: grid;
  place-items: center;
  width: 100%;
  aspect-ratio: 1;
  border: 1.5px dashed var(--muted-foreground);
  border-radius: 3px;
}

@media (width < 32rem) {
  .motifs { justify-content: space-between; gap: 0 }
  .motifs button { width: 4.4rem }
  .motifs small { max-width: 4.3rem; font-size: 0.7rem }
}
