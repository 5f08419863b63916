/* A container query can't read a variable, but its em is the container's font size. So the view sets
   that to the width that the years' columns need, and what's inside goes back to the usual size. */
.groups { container-type: inline-size; display: grid; grid-template-columns: minmax(0, 1fr); gap: 0.5rem; }
.groups > :global(*) { font-size: var(--font-size); }
.groups :global(td.wrap) { width: 100%; min-width: 6rem; overflow-wrap: anywhere; }
.groups :global(tr > :not(:first-child, :last-child)) { padding-inline: 0.5rem; }

.groups :global(tr:has([aria-pressed="true"])) { --row-background: color-mix(in srgb, var(--claimed) 10%, var(--card)); }
button { color: var(--claimed); text-align: start; text-decoration: underline; white-space: normal; }
button[aria-pressed="true"] { font-weight: 700; }
p { margin: 0; }
.badge { font-size: 0.72rem; }
.about { display: block; color: var(--muted-foreground); }

.folded { display: none; flex-wrap: wrap; gap: 0.2rem 0.5rem; margin: 0.3rem 0 0; }
.folded > div { min-width: 4.4rem; }
dt { color: var(--muted-foreground); font-size: 0.75rem; font-weight: 400; }
dd { margin: 0; font-size: 0.85rem; font-variant-numeric: tabular-nums; }

@container (width < 1em) {
  .folded { display: flex; }
  .groups :global(tr > :not(:first-child, :last-child)), .printed :global(tr > :not(:first-child)) { display: none; }
}
