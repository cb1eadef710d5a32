@import "stet/look";

@palette { color: #14776b; gray: warm; buttons: ink }

:root {
  --font-size: 15px;
  --font-heading: "Iowan Old Style", "Palatino Linotype", Palatino, Charter, "Liberation Serif", serif;
  --radius: 8px;
  --desk: light-dark(#f4f0e6, #0e0d0b);
  --paper: #fffdf6;
  --print: #2a2723;
  --red-pen: #bd2a20;
  --paper-shadow: 0 1px 2px #3a2c1026, 0 10px 28px -8px #3a2c1040;
}

html, body { background: var(--desk); }
h1, h2 { font-family: var(--font-heading); font-weight: 600; letter-spacing: -0.015em; }
h2 { font-size: 1.6rem; }

/* Anything that stands for a level takes its color from one of these. */
.level-below_basic { --level: light-dark(#bb4a30, #ee8a70); }
.level-basic { --level: light-dark(#c2880c, #ecc25a); }
.level-proficient { --level: light-dark(#14776b, #4cc2b0); }
.level-advanced { --level: light-dark(#4a47ad, #a5a3f5); }

.eyebrow {
  margin: 0;
  color: var(--muted-foreground);
  font-size: 0.75rem;
  font-weight: 700;
  letter-spacing: 0.1em;
  text-transform: uppercase;
}

/* A part of the report. */
.part { display: grid; grid-template-columns: minmax(0, 1fr); gap: 1rem; padding: clamp(1rem, 3vw, 1.75rem); border-radius: var(--radius); background: var(--card); }
.part > * { margin: 0; }
.part tr { --row-background: var(--card); }
.part th { background: var(--card); }
.part hgroup p { max-width: 46rem; }

.by-score { display: grid; grid-auto-flow: column; grid-auto-columns: minmax(0, 1fr); }

.swatch::before { content: ""; display: inline-block; width: 0.75em; height: 0.75em; margin-inline-end: 0.4em; border-radius: 2px; background: var(--level); }

@media print {
  :root { --desk: white; print-color-adjust: exact; }
  .part { padding-inline: 0; break-inside: avoid; }
}
