.dyes { display: grid; gap: 0.75rem; margin: 0; padding: 0; list-style: none; outline: none }
.dyes strong { overflow-wrap: anywhere; border-radius: 2px }

li, form {
  display: grid;
  grid-template-columns: auto minmax(0, 1fr) auto;
  align-items: center;
  gap: 0.6rem;
  margin: 0;
}

form { padding-top: 0.75rem; border-top: 1px solid var(--border) }

.name { position: relative; display: flex; align-items: center; gap: 0.4rem; min-height: 1lh }
.name :global(svg) { flex: none; width: 0.8em; height: 0.8em; color: var(--muted-foreground) }

.name input {
  position: absolute;
  inset: -0.3rem -0.3rem -2px;
  width: calc(100% + 0.6rem);
  height: calc(100% + 0.3rem + 2px);
  max-width: none;
  min-height: 0;
  padding: 0.15rem calc(0.3rem - 1px) 0;
  background: var(--card);
  font-weight: 600;
}

.name input:not(:focus) { opacity: 0 }

.ramp {
  display: flex;
  margin-top: 2px;
  --swatch-width: 25%;
  --swatch-height: 0.7rem;
  --swatch-radius: 0;
}

.setting {
  display: flex;
  flex-wrap: wrap;
  align-items: center;
  justify-content: space-between;
  gap: 0.5rem;
}
