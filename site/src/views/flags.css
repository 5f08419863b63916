.flags { display: inline-flex; flex-wrap: wrap; gap: 0.25rem; }
.badge { font-size: 0.72rem; }

.verdict { color: var(--muted-foreground); font-size: 0.8rem; white-space: nowrap; }
.verdict:not([data-verdict="open"]) { font-weight: 600; }
.verdict:is([data-verdict="in_full"], [data-verdict="in_part"]) { color: var(--success); }
.verdict[data-verdict="refused"] { color: var(--destructive); }
.verdict[data-verdict="lapsed"] { color: var(--warning); }
