.motifs { display: flex; flex: 1 1 28rem; gap: 0.25rem; overflow-x: auto; padding: 2px }

.motifs button {
  display: grid;
  flex: none;
  grid-template-columns: 3.25rem;
  justify-content: center;
  justify-items: center;
  gap: 0.2rem;
  width: 5.75rem;
  padding: 0.4rem 0 0.2rem;
  border-radius: var(--radius);
}

.motifs button:hover { background: var(--card) }
.motifs button[aria-pressed="true"] { background: var(--card); box-shadow: 0 0 0 1.5px var(--primary-text) }
.motifs small { max-width: 5.5rem; overflow: hidden; text-overflow: ellipsis; white-space: nowrap }

.outlook { max-width: 24rem }
.preview { cursor: pointer }

.bench { display: grid; grid-template-columns: minmax(0, 1fr); gap: 1rem; align-items: start }

@media (min-width: 46rem) {
  .bench { grid-template-columns: repeat(2, minmax(0, 1fr)) }
}

@media (min-width: 72rem) {
  .bench { grid-template-columns: minmax(0, 6fr) minmax(0, 5fr) minmax(0, 4fr) }
}
