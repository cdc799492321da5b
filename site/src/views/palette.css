strong { color: var(--foreground) }

.mixes {
  display: grid;
  grid-template: repeat(3, auto) / repeat(12, minmax(0, 1fr));
  grid-auto-flow: column;
  gap: 4px;
  --swatch-width: 100%;
  --swatch-height: 1.75rem;
  --swatch-radius: 4px;
}

.mixes button { display: block; min-height: 0; transition: scale 0.1s }
.mixes button:hover { scale: 1.15 }
