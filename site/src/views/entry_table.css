.entries { display: grid; grid-template-columns: minmax(0, 1fr); gap: 0.5rem; }
.memo small { display: block; color: var(--muted-foreground); }
.reason { color: var(--muted-foreground); font-size: 0.85rem; }
.set-aside { color: var(--muted-foreground); text-decoration: line-through; }
