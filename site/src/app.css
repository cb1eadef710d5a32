.page { max-width: 82rem; margin: 0 auto; padding: 0 clamp(0.9rem, 3vw, 2.5rem) 2rem; outline: 0; }
main { margin: 0; padding: 0; outline: 0; }

header { display: flex; align-items: center; gap: 0.6rem; padding: 1.1rem 0; font: 600 1.25rem var(--font-heading); }
header svg { width: 1.8rem; fill: none; stroke: var(--primary-text); stroke-width: 3; stroke-linecap: round; stroke-linejoin: round; }
footer { margin-top: 2.25rem; color: var(--muted-foreground); font-size: 0.82rem; }
