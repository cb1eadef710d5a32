.room { display: grid; grid-template-columns: minmax(0, 1fr) 21rem; gap: 1.25rem 2.25rem; }
aside { display: flex; flex-direction: column; gap: 1.1rem; }

h1 { margin: 0 0 0.7rem; font-size: 1.5rem; overflow-wrap: anywhere; }
h1 small { margin-inline-start: 0.4rem; color: var(--muted-foreground); font: 0.95rem var(--font-sans); letter-spacing: 0; }
.aim { margin-bottom: 0.3rem; }

.folder {
  position: relative;
  display: grid;
  place-items: center;
  min-height: min(34rem, 65vh);
  margin-top: 2.6rem;
  padding: 1.25rem;
  border-radius: 0 10px 10px;
  background: linear-gradient(#e9cf98, #e0c285);
  box-shadow: var(--paper-shadow);
}

.folder::before { content: ""; position: absolute; inset: -1.6rem 62% 100% 0; border-radius: 10px 24px 0 0; background: #e9cf98; }
.label { display: grid; gap: 0.8rem; justify-items: center; max-width: 30rem; padding: 2.25rem clamp(1rem, 4vw, 3rem); background: var(--paper); color: var(--print); text-align: center; }
.label > * { margin: 0; }
.label h1 { font-size: 2.3rem; line-height: 1.1; outline: 0; }

.piles { display: grid; gap: 0.55rem; }
.piles h2 { margin: 0.25rem 0 0.15rem; font-size: 1.25rem; }

.pile {
  display: grid;
  grid-template-columns: auto 1fr auto;
  gap: 0.25rem 0.6rem;
  align-items: center;
  padding: 0.7rem 0.9rem;
  border: 1px solid color-mix(in srgb, var(--level) 45%, transparent);
  border-bottom: 4px solid var(--level);
  border-radius: var(--radius);
  background: color-mix(in srgb, var(--level) 7%, var(--card));
  text-align: start;
  white-space: normal;
  cursor: pointer;
}

.pile:disabled { opacity: 0.45; cursor: default; }
.pile strong { font-size: 1.05rem; }
.count { color: var(--muted-foreground); font-size: 0.8rem; }
.meaning { grid-column: 1 / -1; font-size: 0.87rem; font-weight: 400; line-height: 1.35; }

.roster { display: grid; gap: 0.35rem; margin: 0; padding: 0; list-style: none; font-size: 0.92rem; }
.roster li { display: grid; grid-template-columns: 1fr 5.5rem 2.4rem; gap: 0.5rem; align-items: center; margin: 0; overflow-wrap: anywhere; }
.roster li[aria-current=true] { font-weight: 700; }
.roster small { color: var(--muted-foreground); }
.roster progress { width: 100%; background: color-mix(in srgb, var(--foreground) 13%, transparent); }
.done { text-align: end; }

@media (hover: hover) {
  .pile:enabled:hover { background: color-mix(in srgb, var(--level) 18%, var(--card)); }
}

@media (prefers-reduced-motion: no-preference) {
  .dealt { animation: deal 450ms cubic-bezier(0.2, 0.8, 0.3, 1); }
  .count { animation: land 450ms ease-out; }
}

@keyframes deal { from { opacity: 0; translate: -3rem 0.5rem; rotate: -1.5deg; } }
@keyframes land { from { scale: 1.5; color: var(--level); } }

/* On a phone the levels follow the paper, so they come up once it has been read to the end. */
@media (max-width: 56rem) {
  .room { grid-template-columns: minmax(0, 1fr); }
  .piles { grid-template-columns: 1fr 1fr; }
  .piles h2 { grid-column: 1 / -1; }
  .pile { grid-template-columns: 1fr auto; align-content: start; padding: 0.7rem; }
  .key { display: none; }
}
