.slot { display: flex; flex: 1 1 15rem; flex-direction: column; align-items: start; gap: 0.5rem; padding: 1rem; border: 1px dashed var(--input); border-radius: var(--radius); overflow-wrap: anywhere; }
.slot.dropping { border-color: var(--ring); background: var(--selected); }
.filled { border: 1px solid var(--success); background: var(--success-soft); }
.slot > :global(button) { margin-top: auto; }
h3 { display: flex; align-items: center; gap: 0.4rem; margin: 0; font-size: 1.05rem; }
p { margin: 0; }
.problems { display: grid; gap: 0.25rem; }
