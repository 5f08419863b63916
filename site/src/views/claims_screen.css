.claims { display: grid; grid-template-columns: 18rem minmax(0, 1fr); align-items: start; gap: 1.5rem; }

article { display: grid; grid-template-columns: minmax(0, 1fr) 20.5rem; grid-template-rows: auto auto 1fr; align-items: start; gap: 1rem; }

.title { display: flex; align-items: center; gap: 0.5rem; }
h2 { margin: 0; scroll-margin-top: 1rem; outline: none; font-size: 1.75rem; overflow-wrap: anywhere; }
.stake { margin: 0.15rem 0 0; }
blockquote { margin: 0.4rem 0 0; padding: 0; border: 0; color: var(--muted-foreground); font: italic 1.05rem/1.4 var(--font-heading); }

@media (width < 76rem) {
  article { grid-template: none / minmax(0, 1fr); }
}

@media (width < 56rem) {
  .claims { grid-template-columns: minmax(0, 1fr); gap: 1rem; }
}
