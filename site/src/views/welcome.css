.welcome { display: grid; gap: 2.25rem 4rem; align-items: start; }

h1 { margin: 0; font-size: clamp(2.4rem, 4.4vw, 3.7rem); line-height: 1.05; }
h1 em { color: var(--primary-text); }
.lede { max-width: 38rem; margin: 1rem 0 1.75rem; font-size: 1.1rem; line-height: 1.55; }

figure { display: grid; grid-template-columns: 1fr 1.1fr; gap: 0.9rem 1.1rem; align-items: center; margin: 0; }
figcaption { grid-column: 1 / -1; color: var(--muted-foreground); font: italic 1.1rem var(--font-heading); }
.scrap { min-width: 0; padding: 1.1rem; background: var(--paper); box-shadow: var(--paper-shadow); rotate: -2deg; }
.scrap:nth-of-type(2) { grid-row: 3; rotate: 1deg; }
.scrap:nth-of-type(3) { grid-area: 2 / 2 / span 2; rotate: 2deg; }

.example { align-self: center; }

.steps {
  display: grid;
  grid-column: 1 / -1;
  grid-template-columns: repeat(auto-fit, minmax(14rem, 1fr));
  gap: 1.5rem 3rem;
  margin: 0;
  padding: 1.75rem 0 0;
  border-top: 1px solid var(--border);
  color: var(--muted-foreground);
  list-style: none;
}

.steps li { margin: 0; counter-increment: step; }
.steps h2 { margin: 0 0 0.3rem; color: var(--foreground); font-size: 1.3rem; }
.steps h2::before { content: counter(step) ". "; color: var(--primary-text); }

@media (min-width: 60rem) {
  .welcome { grid-template-columns: minmax(0, 1fr) 30rem; padding-top: 1.25rem; }
}

@media (max-width: 34rem) {
  figure { display: flex; flex-direction: column; align-items: stretch; gap: 0.6rem; }
  .scrap { padding: 0.7rem 1rem; }
}
