dl { display: grid; align-content: start; gap: 0.3rem; margin: 0; }
div { display: flex; justify-content: space-between; gap: 1rem; }
dt { color: inherit; font: inherit; }
dd { margin: 0; font-variant-numeric: tabular-nums; white-space: nowrap; }
.less { color: var(--muted-foreground); }
.sum { padding-top: 0.3rem; border-top: 1px solid var(--input); }
.last { padding-bottom: 0.3rem; border-bottom: 3px double var(--input); font-weight: 700; }
