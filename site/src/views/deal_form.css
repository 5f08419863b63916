.deal-form { width: min(44rem, 100vw - 2rem); max-width: none; }
.slots { display: flex; flex-wrap: wrap; gap: 0.85rem; }
