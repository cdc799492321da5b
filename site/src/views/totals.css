.totals {
  display: grid;
  grid-template-columns: repeat(auto-fill, minmax(min(16rem, 100%), 1fr));
  gap: 0.6rem 2rem;
  margin: 0;
  padding: 0;
  --swatch-width: 1.4rem;
  --swatch-height: 1.4rem;
  --swatch-radius: 50%;
}

li {
  display: grid;
  grid-template-columns: auto minmax(0, 1fr);
  align-content: start;
  align-items: center;
  gap: 0 0.5rem;
  margin: 0;
  break-inside: avoid;
  overflow-wrap: anywhere;
}

li > span { grid-column: 2 }

.to-buy { margin: 0 0 1rem; overflow-wrap: anywhere }
