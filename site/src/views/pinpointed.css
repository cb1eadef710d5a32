.own { display: grid; gap: 0.5rem; overflow-wrap: anywhere; }
.own > * { margin: 0; }
.own dl { display: flex; flex-wrap: wrap; gap: 0.75rem 2.25rem; }
.own dt { color: var(--muted-foreground); }
.own dd { margin: 0; font: 600 1.4rem var(--font-heading); }
