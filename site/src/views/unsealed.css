ul { margin: 0; padding: 0; list-style: none; }
li { margin: 0; }

.disputed { display: grid; grid-template-columns: repeat(auto-fill, minmax(15rem, 1fr)); gap: 1.25rem; }
.browse { justify-self: start; margin-top: 0.4rem; }

.excerpt {
  position: relative;
  display: flex;
  flex-direction: column;
  gap: 0.7rem;
  padding: 1rem;
  background: var(--paper);
  color: var(--print);
  box-shadow: var(--paper-shadow);
  rotate: -0.7deg;
}

.excerpt:nth-child(even) { rotate: 0.8deg; }
.excerpt:hover { rotate: 0deg; }

/* The button reaches over its whole excerpt. */
.scored { position: static; color: var(--red-pen); font: italic 700 1.4rem var(--font-heading); text-align: start; }
.scored::after { content: ""; position: absolute; inset: 0; z-index: 1; cursor: pointer; }

.asked { margin: 0; font: 0.98rem/1.3 var(--font-heading); }

.said { display: flex; flex-wrap: wrap; gap: 0.2rem 1.25rem; font-size: 0.88rem; overflow-wrap: anywhere; }
.excerpt .said { flex-direction: column; margin-top: auto; padding-top: 0.6rem; border-top: 1px solid #e6e0d0; }

/* It's held to the top, so that its buttons stay put as papers of different heights go by. */
.viewer { width: 58rem; max-width: calc(100vw - 1rem); max-height: calc(100dvh - 2rem); margin-top: 1rem; padding: 1rem; background: var(--desk); }
.viewer .said { margin: 0.75rem 0; }
