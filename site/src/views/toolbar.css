.toolbar { --gap: 0.25rem; flex-wrap: nowrap; margin-inline-start: auto; }
