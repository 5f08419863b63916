.masthead { --muted-foreground: #b4c2d1; background: #14283c; color: var(--foreground); }
.bar { display: flex; flex-wrap: wrap; align-items: center; gap: 0.25rem 1rem; padding: 0.75rem var(--gutter); }
h1 { margin: 0; font-size: 1.3rem; font-weight: 400; letter-spacing: 0; }
h1 em { color: var(--highlight); }
.company { display: flex; align-items: center; gap: 0.5rem; margin: 0; font-weight: 600; }
.company button { color: var(--muted-foreground); }

main { max-width: 100rem; margin-inline: auto; padding: 1.25rem var(--gutter) 3rem; }
main > :global([role="tabpanel"]) { padding: 0; }

.screens { gap: 0.15rem; padding-inline: var(--gutter); border: 0; box-shadow: none; }
.screens :global([role="tab"]) { margin: 0; padding: 0.5rem 1.1rem; border: 0; border-radius: var(--radius) var(--radius) 0 0; box-shadow: none; font-weight: 600; }
.screens :global([aria-selected="true"]) { background: var(--paper); color: var(--ink); }

@media print {
  .masthead { display: none; }
  main { padding: 0; }
}
