.cloth { display: block; position: relative; width: 100%; overflow: hidden; border-radius: 3px }
.cloth svg { display: block; width: 100%; height: auto; aspect-ratio: 1 }

/* This is the weave. Its light and dark threads cancel out, so that the colors stay true. */
.cloth::after {
  content: "";
  position: absolute;
  inset: 0;
  pointer-events: none;
  box-shadow: inset 0 0 0 1px #0002;
  background:
    repeating-linear-gradient(0deg, #0000000d 0 1px, transparent 1px 3px),
    repeating-linear-gradient(90deg, #ffffff10 0 1px, transparent 1px 3px);
}

.area { stroke: none }
.line { fill: none; stroke-linecap: round; stroke-linejoin: round }

.stencil {
  flex: none;
  width: var(--stencil-size, 2.75rem);
  height: var(--stencil-size, 2.75rem);
  border-radius: 4px;
}

.outline { stroke: #2a2420a0 }
.outline.fresh { stroke: #4a2c08 }
.wax.waxed.area { fill: url(#waxed) }
.wax.waxed.line { stroke: url(#waxed) }
.wax.fresh.area { fill: url(#fresh) }
.wax.fresh.line { stroke: url(#fresh) }
.patterns { position: absolute; width: 0; height: 0 }

.key, .key span { display: flex; flex-wrap: wrap; align-items: center; gap: 0.25rem 1rem }
.key span { gap: 0.4rem }
.key svg { width: 1.25rem; height: 1.25rem; border-radius: 3px; background: #d9b877 }
