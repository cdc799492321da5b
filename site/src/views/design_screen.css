.outlook { max-width: 24rem }
.preview { cursor: pointer }

.bench { display: grid; grid-template-columns: minmax(0, 1fr); gap: 1rem; align-items: start }

@media (46rem <= width < 72rem) {
  .bench { grid-template-columns: repeat(2, minmax(0, 1fr)) }
  .bench > .stack { display: contents }
}

@media (min-width: 72rem) {
  .bench { grid-template-columns: minmax(0, 6fr) minmax(0, 5fr) minmax(0, 4fr) }
}
