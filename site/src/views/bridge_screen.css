.bridge { display: grid; grid-template-columns: minmax(0, 1fr); gap: 1rem; padding: clamp(1rem, 2.2vw, 2rem); }
h2 { margin: 0; font-size: 1.75rem; }
p { margin: 0.25rem 0 0; color: var(--muted-foreground); font-size: 1.05rem; }
