.summary {
  display: flex;
  flex-wrap: wrap;
  align-items: center;
  justify-content: space-between;
  gap: 1rem 2.5rem;
  padding: 0.5rem var(--gutter) 1.1rem;
}

.equation { display: flex; gap: 0.75rem 2.75rem; margin: 0; }
.equation > div { position: relative; }

.equation > div[data-sign]::before {
  content: attr(data-sign) / "";
  position: absolute;
  inset: auto 100% 0.3rem auto;
  width: 2.75rem;
  color: var(--muted-foreground);
  font-size: 1.15rem;
  text-align: center;
}

dt { color: var(--muted-foreground); font-size: 0.8rem; }
dd { margin: 0; font: 1.55rem/1.3 var(--font-heading); white-space: nowrap; }
.price dd { color: var(--highlight); font-weight: 700; }

.tally { display: grid; flex: 0 1 27rem; gap: 0.4rem; color: var(--muted-foreground); font-size: 0.8rem; }
.tally p { margin: 0; }
.tally b { color: var(--foreground); font-weight: 600; }
.tally ul { display: flex; flex-wrap: wrap; gap: 0 1rem; margin: 0; padding: 0; list-style: none; }

.allowed { --tone: var(--allowed); }
.refused { --tone: var(--refused); }

.tally li::before {
  content: "";
  display: inline-block;
  width: 0.5rem;
  height: 0.5rem;
  margin-inline-end: 0.35rem;
  border-radius: 2px;
  background: var(--tone, #ffffff40);
}

.track { display: flex; height: 0.5rem; overflow: hidden; border-radius: 2px; background: #ffffff40; }
.track span { background: var(--tone); transition: width 0.3s; }

@media (width < 48rem) {
  .equation { display: grid; flex: 1; grid-template-columns: 1fr 1fr; column-gap: 2rem; }
  .equation > div[data-sign]::before { content: none; }
  dd { font-size: 1.25rem; }
  .tally { flex-basis: 100%; }
}
