.fields { display: grid; grid-template-columns: repeat(4, minmax(0, 1fr)); gap: 0.85rem; }
.long { grid-column: 1 / -2; }
label { margin: 0; }

@media (width < 34rem) {
  .fields { grid-template-columns: repeat(2, minmax(0, 1fr)); }
}
