.toggle { display: flex; align-items: center; gap: 0.5rem; min-height: 1.875rem; font-weight: 500 }
.toggle input { margin: 0 }

.figure-field { display: grid; grid-template-columns: minmax(0, 1fr) auto; align-items: center; gap: 0 0.5rem }
.figure-field > :is(.figure-slider, small) { grid-column: 1 / -1 }
.figure-slider { width: 100%; height: 1.5rem; min-height: 0; margin: 0 }

.typed {
  width: 8rem;
  min-height: 1.875rem;
  padding: 0 0.5rem;
  font-variant-numeric: tabular-nums;
  text-align: right;
}

@supports (field-sizing: content) {
  .typed { field-sizing: content; width: auto; min-width: 5.75rem; max-width: 10rem }
}
