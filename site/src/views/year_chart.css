figure { margin: 0; print-color-adjust: exact; }
.years { display: flex; overflow-x: auto; }
.year { display: flex; flex: 1; flex-direction: column; align-items: center; min-width: fit-content; padding-block: 1.75rem 0.5rem; border-radius: var(--radius); }
.priced { background: color-mix(in srgb, var(--claimed) 8%, transparent); }

.claimed { --tone: var(--claimed); }
.similar:not(.claimed) { --tone: var(--similar); }
.reversed { --tone: var(--refused); }

.plot { position: relative; display: flex; flex-direction: column; align-items: center; justify-content: end; width: 100%; height: 8.5rem; border-bottom: 1px solid var(--input); }
.bar { flex: none; width: min(56%, 4.5rem); background: var(--tone); transition: height 0.25s; }
.usual { position: absolute; inset-inline: 0; border-top: 1.5px dashed var(--muted-foreground); }

.total { z-index: 1; margin-bottom: 2px; padding-inline: 0.2rem; border-radius: 3px; background: var(--card); font-size: 0.85rem; font-weight: 600; line-height: 1.25; }
.priced .total { background: color-mix(in srgb, var(--claimed) 8%, var(--card)); }
.zero { color: var(--muted-foreground); font-weight: 400; }

.months { display: flex; gap: 1px; width: 88%; margin-block: 0.4rem 0.3rem; }
.months span { flex: 1; height: 0.5rem; border-radius: 1px; background: var(--tone, var(--accent)); }
.name { font-weight: 500; }
.priced .name { font-weight: 700; }
small { color: var(--muted-foreground); font-size: 0.75rem; }
.back { color: var(--destructive); font-weight: 600; }

figcaption { display: flex; flex-wrap: wrap; gap: 0.25rem 1.1rem; margin-top: 0.75rem; color: var(--muted-foreground); font-size: 0.8rem; }
.key::before { content: ""; display: inline-block; width: 0.6rem; height: 0.6rem; margin-inline-end: 0.35rem; border-radius: 2px; background: var(--tone); }
.line::before { width: 1.1rem; height: 0.25rem; border-top: 1.5px dashed; border-radius: 0; }

@media (width < 30rem) {
  .total, small { font-size: 0.7rem; }
}
