figure { margin: 0; container-type: inline-size; print-color-adjust: exact; }
ol { margin: 0; padding: 0; list-style: none; }

.line {
  display: grid;
  grid-template-columns: minmax(9rem, 27%) 1fr 8rem 8.5rem;
  align-items: center;
  column-gap: 1rem;
  min-height: 3.1rem;
  margin: 0;
  break-inside: avoid;
}

.line > :nth-child(n + 3) { font-variant-numeric: tabular-nums; text-align: end; }
.heads { min-height: 1.75rem; color: var(--muted-foreground); font-size: 0.78rem; }
.ticks { position: relative; height: 1.2rem; }
.ticks span { position: absolute; translate: -50%; }

.name { display: grid; justify-items: start; gap: 0.1rem; padding-block: 0.25rem; overflow-wrap: anywhere; }
.name button { text-align: start; }
.name button:hover { text-decoration: underline; }
.profit b { font-weight: 600; }
.profit small { display: block; color: var(--muted-foreground); font-size: 0.75rem; }
.nothing :is(b, .price) { color: var(--muted-foreground); font-weight: 400; }
.total { font-weight: 700; }
.total .name { font-family: var(--font-heading); font-size: 1.1rem; }

.lane { position: relative; align-self: stretch; }
.lane > span { position: absolute; }
.rule { inset-block: 0; border-left: 1px solid var(--border); opacity: 0.7; }
.link-down { top: 50%; height: 100%; margin-left: -0.5px; border-left: 1px solid var(--muted-foreground); }
.bar { z-index: 1; top: calc(50% - 0.8rem); box-sizing: border-box; height: 1.6rem; min-width: 2px; }

.whole { background: var(--claimed); }
.cut { clip-path: polygon(0 0, 100% 0, 100% 100%, 0 100%, 5px 83%, 0 67%, 5px 50%, 0 33%, 5px 17%); }
.bar.allowed, .key.allowed::before { background: var(--allowed); }

.bar.refused, .key.refused::before {
  border: 1px solid var(--refused);
  background: repeating-linear-gradient(135deg, var(--refused) 0 1px, transparent 1px 6px);
}

.bar.undecided, .key.undecided::before { border: 1px dashed var(--muted-foreground); }

[data-step="defensible"] { margin-inline: -0.6rem; padding-inline: 0.6rem; border-radius: var(--radius); background: color-mix(in srgb, var(--allowed) 11%, transparent); }
[data-step="seller"] { color: var(--muted-foreground); font-weight: 400; }
[data-step="seller"] .whole { background: color-mix(in srgb, var(--input) 45%, var(--card)); }
:is([data-step="defensible"], [data-step="seller"]) .link-down { display: none; }

figcaption { display: flex; flex-wrap: wrap; gap: 0.25rem 1.1rem; margin-top: 0.75rem; color: var(--muted-foreground); font-size: 0.8rem; }
.key::before { content: ""; display: inline-block; width: 0.75rem; height: 0.75rem; margin-inline-end: 0.35rem; vertical-align: -1px; }

@container (width < 56rem) {
  .line { grid-template-columns: minmax(9rem, 27%) 1fr 6.75rem 7.5rem; }
  .ticks span:nth-of-type(odd) { display: none; }
}

@container (width < 38rem) {
  .line { grid-template-columns: 1fr auto; gap: 0.15rem 0.5rem; padding-block: 0.4rem; }
  .name { grid-column: 1 / -1; }
  .line > .profit, .heads > :nth-child(3) { text-align: start; }
  .profit small { display: inline; margin-inline-start: 0.35rem; }
  .lane, .ticks { grid-area: 3 / 1 / 4 / -1; height: 1.6rem; }
  .heads > :first-child, .link-down { display: none; }
}
