@import "stet/look";

@palette { color: #2a3f8f; gray: warm }

:root {
  --font-heading: "Iowan Old Style", "Palatino Linotype", Palatino, Georgia, serif;
  --radius: 8px;
  --indigo: #17245a;
  --gold: #f0b51c;
  --cotton: #faf5e8;
  --flag-ink: light-dark(#9c3208, #ffb085);
  --flag-tint: light-dark(#fdeee2, #3a2114);
  --gutter: max(1rem, 50vw - 41rem);
}

html, body { background: light-dark(#f5eedf, #171513) }
main { padding: 1.5rem var(--gutter) 3rem; outline: none }
main > .alert { margin-bottom: 1rem }
main > [role="tabpanel"] { margin: 0; padding: 0 }
h2 { font-family: var(--font-heading); font-size: 1.35rem; overflow-wrap: anywhere }

.masthead {
  position: relative;
  display: grid;
  grid-template: "name tabs history" / 1fr auto 1fr;
  align-items: center;
  gap: 0.5rem 1rem;
  padding: 0.6rem var(--gutter);
  background: var(--indigo);
  color: var(--cotton);
  color-scheme: dark;
}

/* This is a row of teeth, like the border of a cloth. */
.masthead::after {
  content: "";
  position: absolute;
  inset: 100% 0 auto;
  height: 8px;
  background: conic-gradient(from -45deg at 50% 100%, var(--indigo) 90deg, transparent 0) 0 0 / 16px 8px;
}

.masthead h1 { margin: 0; font-size: 1.5rem; line-height: 1.1; color: var(--gold) }
.masthead hgroup p { margin: 0; font-size: 0.8rem; color: #c9d0ee }
.history { grid-area: history; justify-self: end; display: flex }
.history button { color: var(--cotton) }

.masthead [role="tablist"] {
  grid-area: tabs;
  gap: 0;
  padding: 3px;
  border: 0;
  border-radius: 2rem;
  background: #0d163d;
  box-shadow: none;
}

.masthead [role="tab"] {
  flex: 1;
  justify-content: center;
  padding: 0 1.25rem;
  border: 0;
  border-radius: 2rem;
  color: var(--cotton);
  box-shadow: none;
}

.masthead [role="tab"][aria-selected="true"] {
  background: var(--gold);
  color: var(--indigo);
  font-weight: 600;
}

@media (max-width: 46rem) {
  .masthead { grid-template: "name history" "tabs tabs" / 1fr auto }
}

.toolbar {
  display: flex;
  flex-wrap: wrap;
  justify-content: space-between;
  align-items: center;
  gap: 0.75rem 1rem;
  margin-bottom: 1rem;
}

.panel {
  display: grid;
  grid-template-columns: minmax(0, 1fr);
  align-content: start;
  gap: 0.75rem;
  padding: 1rem;
  border: 1px solid light-dark(#e2d7bf, #35302a);
  border-radius: 12px;
  background: var(--card);
}

.panel > header {
  display: flex;
  flex-wrap: wrap;
  align-items: center;
  gap: 0.25rem 0.5rem;
  min-height: 2rem;
}

.panel > header h2 { flex: 1 0 auto; max-width: 100% }
.panel :is(h2, h3, p, figure) { margin: 0 }

dialog { text-align: start; scroll-padding-bottom: 9rem }
dialog.roomy { width: min(54rem, 100vw - 1rem); max-width: none }

/* The buttons stay in view while the rest scrolls behind them. The footer spreads over the dialog's
   padding, so that nothing shows round it. */
dialog footer {
  --edge: calc(var(--spacing) * 6);
  position: sticky;
  bottom: calc(-1 * var(--edge));
  z-index: 1;
  display: flex;
  flex-wrap: wrap;
  justify-content: end;
  gap: 0.5rem;
  margin: 0 calc(-1 * var(--edge)) calc(-1 * var(--edge));
  padding: 0.75rem var(--edge);
  border-top: 1px solid var(--border);
  background: var(--popover);
}

/* A toast is kept clear of the workshop's buttons. */
.toasts { --toasts-inset: 0.5rem 1rem auto auto }

.comparison { display: grid; grid-auto-flow: column; grid-auto-columns: minmax(0, 1fr); gap: 1rem }
.comparison figure { margin: 0 }

@media print {
  html, body { background: none }
  main { padding: 0 }
  .masthead, button { display: none }
  .panel { padding: 0; border: 0 }
}
