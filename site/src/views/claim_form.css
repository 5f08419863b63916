.claim-form { width: min(34rem, 100vw - 2rem); max-width: none; }
.picker { display: grid; gap: 0.35rem; }
.option { display: flex; flex: 1; justify-content: space-between; gap: 1rem; padding-block: 0.25rem; }
.option small { display: block; color: var(--muted-foreground); }
.remove { margin-inline-end: auto; }
