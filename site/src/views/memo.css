.memo-page { display: grid; grid-template-columns: minmax(0, 1fr); gap: 0.75rem; max-width: 64rem; margin-inline: auto; }
.buttons { justify-content: end; }

.finding { margin-top: 0.75rem; padding-top: 1.25rem; border-top: 1px solid var(--input); }
.together { break-inside: avoid; }
header { display: flex; align-items: baseline; justify-content: space-between; gap: 1rem; margin-bottom: 0.6rem; }
h3 { margin: 0; font-size: 1.3rem; }
.sides { display: grid; grid-template-columns: repeat(auto-fit, minmax(min(20rem, 100%), 1fr)); gap: 1rem 2rem; }
.words { display: grid; align-content: start; gap: 0.7rem; }
p { margin: 0; overflow-wrap: anywhere; }
.finding > p { margin-top: 0.6rem; }
.note { white-space: pre-line; }

h4.eyebrow { margin-top: 0.9rem; break-after: avoid; }
ul { margin: 0.25rem 0 0; padding: 0; font-size: 0.88rem; list-style: none; }
li { display: flex; justify-content: space-between; gap: 1rem; margin: 0; padding-block: 0.15rem; border-bottom: 1px dotted var(--border); overflow-wrap: anywhere; }
.amount { font-variant-numeric: tabular-nums; white-space: nowrap; }

@media print {
  .buttons { display: none; }
  .memo-page, article.screen { display: block; padding: 0; border: 0; }
}
