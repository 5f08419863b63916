.queue { position: sticky; top: 1rem; display: block; max-height: calc(100dvh - 2rem); overflow-y: auto; }
header { display: flex; align-items: center; justify-content: space-between; min-height: 2rem; padding-inline-start: 0.75rem; }
ol { display: grid; gap: 2px; margin: 0.25rem 0 0; padding: 0; list-style: none; }
li { margin: 0; }

.item {
  display: grid;
  grid-template-columns: 1fr auto;
  align-items: baseline;
  gap: 0.35rem 0.5rem;
  width: 100%;
  padding: 0.65rem 0.75rem;
  border: 1px solid transparent;
  border-radius: var(--radius);
  outline-offset: -2px;
  text-align: start;
}

.item:hover { background: var(--accent); }
.item[aria-current] { border-color: var(--border); background: var(--card); box-shadow: inset 3px 0 var(--claimed); }
.item > :global(:nth-child(even)) { justify-self: end; }
.title { font-weight: 600; overflow-wrap: anywhere; }
.asked { font-variant-numeric: tabular-nums; }

@media (width < 56rem) {
  .queue { position: static; max-height: none; }
  ol { display: flex; overflow-x: auto; padding-bottom: 0.25rem; }
  li { flex: 0 0 16rem; }
  .item { height: 100%; align-content: start; }
}
