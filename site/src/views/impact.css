.bars { height: clamp(7rem, 14vw, 10rem); align-items: end; }
.bar { margin: 0 6%; border-radius: 3px 3px 0 0; background-color: var(--level); transition: background-color 200ms; }
.unsupported { background-image: repeating-linear-gradient(45deg, transparent 0 3px, var(--card) 3px 6px); }

.totals { display: grid; grid-template-columns: repeat(4, minmax(0, 1fr)); gap: 1.5rem 1rem; }
.total { display: flex; flex-direction: column; gap: 0.2rem; }
.total > * { margin: 0; }
h3 { font: 700 1rem var(--font-sans); }
small { color: var(--muted-foreground); font: 0.95rem var(--font-sans); white-space: nowrap; }
.count { font: 600 clamp(1.6rem, 3vw, 2.2rem) var(--font-heading); }

/* The note comes last, so that the buttons don't move from under the pointer when it appears. */
.note { order: 1; min-height: 1.5em; color: var(--muted-foreground); font-size: 0.88rem; }

.decision { scroll-margin: 1rem; }
.stepper { display: flex; align-items: center; }
output { width: 4.2rem; font-size: 0.9rem; text-align: center; }

@media (max-width: 46rem) {
  .totals { grid-template-columns: repeat(2, minmax(0, 1fr)); }
}

@media print {
  .stepper, .decision { display: none; }
}
