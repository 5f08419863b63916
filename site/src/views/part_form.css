form { display: grid; gap: 0.5rem; }
form > * { margin: 0; }
p:not(.danger) { color: var(--muted-foreground); }
footer { display: flex; justify-content: space-between; }
