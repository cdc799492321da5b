.cloth { display: block; position: relative; width: 100%; overflow: hidden; border-radius: 3px }
.cloth svg { display: block; width: 100%; height: auto; aspect-ratio: 1 }

/* This is the weave. Its light and dark threads cancel out, so that the colors stay true. */
.cloth::after {
  content: "";
  position: absolute;
  inset: 0;
  pointer-events: none;
  box-shadow: inset 0 0 0 1px #0002;
  background:
    repeating-linear-gradient(0deg, #0000000d 0 1px, transparent 1px 3px),
    repeating-linear-gradient(90deg, #ffffff10 0 1px, transparent 1px 3px);
}

.area { stroke: none }
.line { fill: none; stroke-linecap: round; stroke-linejoin: round }

.stencil { flex: none; width: var(--stencil-size, 2.75rem); height: var(--stencil-size, 2.75rem); border-radius: 4px }

.swatch, input {
  display: block;
  flex: none;
  width: var(--swatch-width, 2.25rem);
  height: var(--swatch-height, 2.25rem);
  min-height: 0;
  border-radius: var(--swatch-radius, 6px);
  box-shadow: 0 0 0 1px light-dark(#0002, #fff3);
}

input { padding: 0; border: 0; cursor: pointer; overflow: hidden }
input::-webkit-color-swatch-wrapper { padding: 0 }
input::-webkit-color-swatch { border: 0; border-radius: 0 }
input::-moz-color-swatch { border: 0; border-radius: 0 }
