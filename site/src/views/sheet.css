.sheet {
  container-type: inline-size;
  padding: 1rem clamp(1rem, 3vw, 1.75rem) 0.5rem;
  border-radius: 3px;
  background: var(--paper);
  color: var(--print);
  box-shadow: var(--paper-shadow);
}

header {
  display: flex;
  justify-content: space-between;
  align-items: center;
  gap: 1rem;
  padding-bottom: 0.6rem;
  border-bottom: 2px solid var(--print);
  font-size: 0.72rem;
  font-weight: 700;
  letter-spacing: 0.1em;
  text-transform: uppercase;
}

.score { display: flex; align-items: center; gap: 0.5rem; }
.score strong { color: var(--red-pen); font: italic 700 1.9rem/1 var(--font-heading); letter-spacing: 0; }
.sealed { padding: 0.25rem 0.8rem; background: var(--print); color: var(--paper); rotate: -2deg; }

ol { display: grid; column-gap: 2rem; margin: 0; padding: 0; list-style: none; }
li { display: flex; flex-direction: column; gap: 0.4rem; margin: 0; padding: 0.75rem 0; }
li + li { border-top: 1px solid #e6e0d0; }

@container (min-width: 34rem) {
  ol { grid-template-columns: 1fr 1fr; }
  li { min-height: 11rem; }
  li:nth-child(2) { border-top: 0; }
}

.prompt { margin: 0; font: 0.98rem/1.3 var(--font-heading); }
.prompt small { padding: 0.1rem 0.4rem; border-radius: 3px; background: #efeadb; color: #5d574b; font: 0.75rem var(--font-sans); white-space: nowrap; }
.mark { margin: auto 0 0; color: var(--red-pen); font: italic 1rem var(--font-heading); text-align: end; }

.written { position: relative; font-size: 1.5rem; }
.pencil-0 { color: #45464d; stroke-width: 1.7; }
.pencil-1 { color: #2c2d33; stroke-width: 2; }
.pencil-2 { color: #28407f; stroke-width: 1.8; }

svg { overflow: visible; fill: none; stroke: currentColor; stroke-linecap: round; stroke-linejoin: round; }
.line { display: flex; flex-wrap: wrap; column-gap: 0.3em; }
.line svg { flex: none; height: 1em; }
.sketch { display: block; width: 9.5em; max-width: 100%; margin-bottom: 0.2rem; stroke-width: 1.1; }
.sketch g { stroke-width: 2; }
