h1 { margin: 0.3rem 0; font-size: clamp(2.1rem, 4.4vw, 3.5rem); line-height: 1.08; outline: 0; }
h1 em { color: var(--primary-text); font-style: normal; }
.lede { margin: 0; font-size: 1.15rem; }
.adopted { margin: 0.6rem 0 0; }
.adopted .badge { padding: 0.15rem 0.7rem; background: var(--primary-text); color: var(--card); font-size: 1rem; font-weight: 700; }

.findings { display: grid; gap: 1rem; }

@media print, (min-width: 54rem) {
  .findings { grid-template-columns: repeat(3, 1fr); }
}

.finding {
  display: grid;
  align-content: space-between; /* The cards are equally tall, so this lines up their buttons. */
  padding: 0.7rem 1.25rem 1.1rem;
  border-top: 4px solid var(--level);
  border-radius: 0 0 var(--radius) var(--radius);
  background: var(--card);
}

.facts { display: grid; grid-template-columns: 1fr auto; gap: 0.2rem 0.5rem; align-items: center; }
.facts > * { margin: 0; }
.finding p { grid-column: 1 / -1; color: var(--muted-foreground); overflow-wrap: anywhere; }
.finding .cutoff { grid-column: 2; color: var(--level); font: 600 3rem/3.4rem var(--font-heading); }
.finding .why-unsupported { margin-bottom: 0.3rem; color: var(--foreground); font-style: italic; }
.finding h3 { grid-column: 1 / -1; padding-top: 0.5rem; border-top: 1px solid var(--border); font: 700 1rem var(--font-sans); }
.finding .offer { margin-top: 0.7rem; color: var(--muted-foreground); }
.unsupported { border-top-style: dashed; }
.finding .missing { color: var(--foreground); font-size: 1.25rem; font-style: italic; font-weight: 400; }

@media print {
  .finding { padding-inline: 0; }
  .offer { display: none; }
}
