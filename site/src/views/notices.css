.sample { max-width: none; margin: 0 0 1.1rem; padding: 0.55rem 0.85rem; border-radius: var(--radius); background: var(--selected); }

.alert { margin-bottom: 0.75rem; }

@media print {
  .sample { display: none; }
}
