.decision { display: grid; grid-template-columns: minmax(0, 1fr); gap: 0.85rem; outline: none; }
p { margin: 0; }
.borne { color: var(--muted-foreground); font-size: 0.85rem; }

.choices { display: grid; grid-template-columns: repeat(3, auto); gap: 0.35rem; }
.choices button { padding-inline: 0.25rem; white-space: nowrap; }
.choices [aria-pressed="true"] { border-color: var(--success); background: var(--success-soft); color: var(--success); font-weight: 600; }
.choices .none[aria-pressed="true"] { border-color: var(--destructive); background: var(--destructive-soft); color: var(--destructive); }

.result { display: grid; gap: 0.5rem; }
.result p { display: grid; padding-inline-start: 0.65rem; border-inline-start: 3px solid var(--tone); }
.result span { color: var(--muted-foreground); }
.allowed { --tone: var(--allowed); }
.refused { --tone: var(--refused); }
.caution { --tone: var(--similar); color: var(--warning); }

.onward { display: flex; justify-content: space-between; }

@media (width >= 76rem) {
  .decision { position: sticky; top: 1rem; grid-area: 1 / 2 / -1; }
}
