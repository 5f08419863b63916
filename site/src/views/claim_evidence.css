.answer h3 { margin: 0.2rem 0 0.9rem; color: var(--success); font-size: 1.35rem; font-weight: 400; }
.answer.untested h3 { color: inherit; }
.answer.recurs h3 { color: var(--warning); }
.thin { margin: 0.6rem 0 0; color: var(--muted-foreground); font-size: 0.85rem; }

.lists { display: grid; grid-template-columns: minmax(0, 1fr); gap: 1rem; }
.part { display: grid; grid-template-columns: minmax(0, 1fr); gap: 0.75rem; }
.part h3 { margin: 0; font-size: 1.1rem; }
.part p { margin: 0; }
hgroup p { color: var(--muted-foreground); font-size: 0.85rem; }
.narrowable { display: grid; grid-template-columns: minmax(0, 1fr); gap: 0.75rem; outline: none; }
.narrowed { display: flex; flex-wrap: wrap; align-items: center; justify-content: space-between; gap: 0.5rem; overflow-wrap: anywhere; }
