.storyboard {
  display: grid;
  grid-template-columns: repeat(auto-fill, minmax(min(11rem, 38vw), 1fr));
  gap: 1.25rem 1rem;
  margin: 0;
  padding: 0;
  list-style: none;
}

li { margin: 0; break-inside: avoid; overflow-wrap: anywhere }
li[aria-current] { border-radius: 3px; outline: 2px solid var(--primary-text); outline-offset: 5px }

.storyboard li h3 {
  display: flex;
  flex-wrap: wrap;
  align-items: center;
  gap: 0 0.4rem;
  margin-top: 0.5rem;
  font-size: 1rem;
}

.amounts { font-weight: 600 }
.title { flex: 1 0 auto }
h3 small { font-size: 0.75rem; font-weight: 400 }

.step-icon { display: inline-flex; --swatch-width: 1em; --swatch-height: 1em; --swatch-radius: 50% }

@media print {
  .storyboard { grid-template-columns: repeat(4, 1fr) }
}
