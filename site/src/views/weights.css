.panel.weights { gap: 0.4rem }
.fold { display: flex; justify-content: space-between; align-items: center; margin: -1rem; padding: 1rem }

.fields {
  display: grid;
  grid-template-columns: minmax(0, 1fr) 5.5em 7.5em;
  align-items: center;
  gap: 0.4rem;
}

.fields strong { overflow-wrap: anywhere }
.whole-cloth { grid-template-columns: minmax(0, 1fr) 7.5em; margin-top: 0.5rem }
input { width: 100%; min-width: 0; text-align: end }
