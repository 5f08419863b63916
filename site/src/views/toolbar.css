.toolbar { --gap: 0.25rem; flex-wrap: nowrap; margin-inline-start: auto; }
.load { margin-inline-start: 0.5rem; border-color: transparent; background: var(--highlight); color: #14283c; font-weight: 600; }
.load:hover { filter: brightness(1.07); }
