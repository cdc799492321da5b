.panel.instructions {
  display: flex;
  flex-direction: column;
  gap: 1.25rem;
  padding: clamp(1rem, 2.5vw, 1.75rem);
  outline: none;
}

progress { width: 100% }

.words { display: grid; gap: 0.5rem; overflow-wrap: anywhere }

.words h2 {
  display: flex;
  align-items: center;
  gap: 0.6rem;
  font-size: clamp(1.5rem, 3vw, 2.1rem);
  line-height: 1.15;
}

.words p { font-size: 1.1rem }
.words small { font-size: 0.95rem }

.shortage { display: flex; flex-wrap: wrap; align-items: center; gap: 0.5rem 1rem; margin: 0 }
.shortage p { flex: 1 1 14rem; overflow-wrap: anywhere }

.detail { flex: 1 }
ul { margin: 0; padding: 0; list-style: none }
li { margin: 0; overflow-wrap: anywhere }

.to-wax { display: flex; flex-wrap: wrap; gap: 1rem; --stencil-size: clamp(5.75rem, 12vw, 10.5rem) }
.to-wax:has(li:nth-child(4)) { --stencil-size: clamp(5.75rem, 9vw, 7.5rem) }

.to-wax li {
  display: grid;
  align-content: start;
  gap: 0.25rem;
  width: var(--stencil-size);
  font-weight: 600;
}

.effects {
  display: grid;
  gap: 0.5rem;
  --swatch-width: 1.75rem;
  --swatch-height: 1.75rem;
  --swatch-radius: 50%;
}

.effects li {
  display: grid;
  grid-template-columns: 1.75rem 1rem 1.75rem minmax(0, 10rem) auto;
  align-items: center;
  gap: 0.5rem;
}

.effects strong { grid-column: 4 }

footer { display: flex; flex-wrap: wrap; gap: 0.5rem }
footer button { min-height: 3.25rem; padding-inline: 1rem; font-size: 1rem }
footer .primary { flex: 1 0 9rem; font-size: 1.15rem }

/* On a phone, the words go above the picture, and the buttons stay under the thumb. */
@media (width < 46rem) {
  .panel.instructions { display: contents }
  progress, .words, .shortage { order: -1 }
  .words p { font-size: 1rem }

  footer {
    position: fixed;
    inset: auto 0 0;
    z-index: 1;
    padding: 0.5rem;
    border-top: 1px solid var(--border);
    background: var(--card);
  }

  footer button { padding-inline: 0.75rem; font-size: 0.9rem }
  footer button:not(.primary) :global(svg) { display: none }
  footer .primary { flex-basis: auto; font-size: 1rem }
}

@media print {
  .panel.instructions { display: none }
}
