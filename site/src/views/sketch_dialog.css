.easel { display: grid; grid-template-columns: minmax(0, 1fr); gap: 1.25rem }
.tools { display: grid; grid-template-columns: minmax(0, 1fr); align-content: start; gap: 1rem }
.tools strong, [role="group"] > strong { display: block; margin-bottom: 0.35rem; font-weight: 500 }

.segmented { display: flex; width: 100% }
.segmented button { flex: 1 1 auto; padding-inline: 0.35rem }

.inks {
  display: grid;
  grid-template-columns: repeat(8, minmax(0, 1fr));
  gap: 6px;
  --swatch-width: 100%;
  --swatch-height: 2rem;
}

.inks button { display: block; min-height: 0; border-radius: 6px }
.inks [aria-pressed="true"] { box-shadow: 0 0 0 2px var(--card), 0 0 0 4px var(--foreground) }

footer p { flex: 1 1 16rem; align-self: center; margin: 0; overflow-wrap: anywhere }
.dropped { color: var(--flag-ink) }

@media (min-width: 46rem) {
  .easel { grid-template-columns: minmax(0, 1fr) 19rem }
}
