.masthead { --muted-foreground: #b4c2d1; background: #14283c; color: var(--foreground); }
.bar { display: flex; flex-wrap: wrap; align-items: center; gap: 0.25rem 1rem; padding: 0.75rem var(--gutter); }
h1 { margin: 0; font-size: 1.3rem; font-weight: 400; letter-spacing: 0; }
h1 em { color: var(--highlight); }
.company { margin: 0; color: var(--muted-foreground); }

main { max-width: 100rem; margin-inline: auto; padding: 1.25rem var(--gutter) 3rem; }
