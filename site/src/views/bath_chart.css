.cell {
  display: flex;
  align-items: center;
  gap: 0.5rem;
  white-space: nowrap;
  --swatch-width: 1.4rem;
  --swatch-height: 1.4rem;
  --swatch-radius: 50%;
}

.flagged { color: var(--flag-ink) }

.waxed {
  padding: 0.1rem 0.6rem;
  border-radius: 1rem;
  color: var(--muted-foreground);
  background: repeating-linear-gradient(135deg, #c99a3c38 0 2px, #c99a3c14 2px 6px);
}

/* Paper can't be scrolled, so the columns share its width. Past five baths, they're set on end. */
@media print {
  .chart { margin-inline: 0 }
  .chart :global(table) { table-layout: fixed; width: 100%; min-width: 0 }
  .chart :global(th:first-child) { width: 7rem }
  .chart :global(th), .cell { white-space: normal; overflow-wrap: anywhere }

  .chart.long :global(:is(th, td):not(:first-child)) { padding-inline: 0; line-height: 1.1 }
  .chart.long :global(:is(th, td):not(:first-child) > span) {
    writing-mode: vertical-rl;
    white-space: nowrap;
    --swatch-width: 1.1rem;
    --swatch-height: 1.1rem;
  }

  .long .waxed { padding: 0.6rem 0.1rem }
}
