.entries { display: grid; grid-template-columns: minmax(0, 1fr); gap: 0.5rem; }
.memo small { display: block; color: var(--muted-foreground); }
.reason { color: var(--muted-foreground); font-size: 0.85rem; }
.set-aside { color: var(--muted-foreground); text-decoration: line-through; }
.memo .folded { display: none; }

/* On a phone, the date and the reason move under the memo. */
@media (width < 36rem) {
  .memo .folded { display: block; }
  .entries :global(tr > :is(:nth-child(1), :nth-child(3))) { display: none; }
  .entries :global(tr > :nth-child(2)) { min-width: 0; padding-inline-start: 0; }
}
