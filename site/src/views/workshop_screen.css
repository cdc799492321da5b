.vacant { max-width: 26rem; margin: 1rem auto; justify-items: center; text-align: center }

.bench { display: grid; grid-template-columns: minmax(0, 1fr); gap: 1rem; padding-bottom: 2.5rem }
.whole { grid-column: 1 / -1 }

/* The zoom buttons sit in this padding, beside the caption, so that they hide none of the cloth. */
.zoom { padding-bottom: 3.5rem }
.now footer { min-height: 2.5rem; margin: -3.5rem 8.5rem 0 0; z-index: 0 }

@media (min-width: 46rem) {
  .bench { grid-template-columns: clamp(20rem, 100vh - 11rem, 52%) minmax(0, 1fr) }
}

/* The dye soaks in, rather than snapping to its new color. */
@media (prefers-reduced-motion: no-preference) {
  .now :global([data-region]) { transition: fill 0.9s, stroke 0.9s }
}

@media print {
  .now { display: none }
}
