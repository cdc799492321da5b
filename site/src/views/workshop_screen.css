.vacant { max-width: 26rem; margin: 1rem auto; justify-items: center; text-align: center }

.bench { display: grid; grid-template-columns: minmax(0, 1fr); gap: 1rem }
.whole { grid-column: 1 / -1 }
.now footer { display: flex; flex-wrap: wrap; justify-content: space-between; gap: 0.25rem 1rem }

@media (min-width: 46rem) {
  .bench { grid-template-columns: clamp(20rem, 100vh - 10rem, 52%) minmax(0, 1fr) }
}

/* The dye soaks in, rather than snapping to its new color. */
@media (prefers-reduced-motion: no-preference) {
  .now :global([data-region]) { transition: fill 0.9s, stroke 0.9s }
}

@media print {
  .now { display: none }
}
