@import "stet/look";

@palette { color: #24507a; gray: warm }

:root {
  --radius: 6px;
  --font-size: 14px;
  --font-heading: "Iowan Old Style", Charter, "Palatino Linotype", Georgia, "Liberation Serif", serif;
  --gutter: clamp(1rem, 2.2vw, 2rem);

  /* Each of these means the same thing in every chart. */
  --claimed: light-dark(#24507a, #7fb0e0);
  --similar: light-dark(#dd9a2b, #e6b35c);
  --allowed: light-dark(#2f8a62, #5fc79a);
  --refused: light-dark(#c4503c, #ef8f7c);
  --highlight: #f3cf8a;

  /* These are plain colors, so that they stay the same inside the dark masthead. */
  --paper: #f6f3ed;
  --ink: #1c1b19;

  @media (prefers-color-scheme: dark) {
    --paper: #141413;
    --ink: #f1efea;
  }
}

body { background: var(--paper); }

h2, h3 { font-family: var(--font-heading); letter-spacing: 0; }

.panel { padding: 1.25rem; border: 1px solid var(--border); border-radius: var(--radius); background: var(--card); }

.eyebrow {
  margin: 0;
  color: var(--muted-foreground);
  font: 600 0.75rem/1.4 var(--font-sans);
  letter-spacing: 0.06em;
  text-transform: uppercase;
}

.panel tr { --row-background: var(--card); }
.panel thead th { background: var(--card); }

/* A panel that has a whole screen to itself. */
.screen { display: grid; grid-template-columns: minmax(0, 1fr); gap: 1rem; padding: var(--gutter); }
.screen > hgroup h2 { margin: 0; font-size: 1.75rem; }
.screen > hgroup p { margin: 0.25rem 0 0; color: var(--muted-foreground); font-size: 1.05rem; }

@media print {
  :root { --font-size: 11.5px; font-size: 13px; --paper: white; }
}

dialog h2 { font-size: 1.4rem; }
