.dyes { display: grid; gap: 0.75rem; margin: 0; padding: 0; list-style: none; outline: none }
.dyes strong { overflow-wrap: anywhere }

li, form {
  display: grid;
  grid-template-columns: auto minmax(0, 1fr) auto;
  align-items: center;
  gap: 0.6rem;
  margin: 0;
}

form { padding-top: 0.75rem; border-top: 1px solid var(--border) }

.ramp {
  display: flex;
  margin-top: 2px;
  --swatch-width: 25%;
  --swatch-height: 0.7rem;
  --swatch-radius: 0;
}

.setting {
  display: flex;
  flex-wrap: wrap;
  align-items: center;
  justify-content: space-between;
  gap: 0.5rem;
}
