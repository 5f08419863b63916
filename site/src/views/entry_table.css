.entries { container-type: inline-size; display: grid; grid-template-columns: minmax(0, 1fr); gap: 0.5rem; }
.memo small { display: block; color: var(--muted-foreground); }
.badge { font-size: 0.72rem; }
.reason { color: var(--muted-foreground); font-size: 0.85rem; }
.set-aside { color: var(--muted-foreground); text-decoration: line-through; }
.memo .folded { display: none; }

/* The words give way, so that the amounts and the boxes always fit. */
.entries :global(td.wrap) { min-width: 6rem; overflow-wrap: anywhere; }

/* In a narrow panel, the date and the reason move under the memo. */
@container (width < 31rem) {
  .memo .folded { display: block; }
  .entries :global(tr > :is(:nth-child(1), :nth-child(3))) { display: none; }
  .entries :global(tr > :is(th, td):nth-child(2)) { min-width: 0; padding-inline-start: 0; }
  .entries :global(tr > :nth-child(4)) { padding-inline: 0; }
}
