/* The table has a column for each panelist, and even eight have to fit on the paper. */
.pinpointed :global(table) { width: 100%; min-width: 0; table-layout: fixed; }
.pinpointed :global(:is(th, td)), .pinpointed :global(th *) { white-space: normal; overflow-wrap: anywhere; }

.own { display: grid; gap: 0.5rem; overflow-wrap: anywhere; }
.own > * { margin: 0; }
.own dl { display: flex; flex-wrap: wrap; gap: 0.75rem 2.25rem; }
.own dt { color: var(--muted-foreground); }
.own dd { margin: 0; font: 600 1.4rem var(--font-heading); }

@media (min-width: 48rem) {
  .pinpointed :global(:is(th, td)) { padding-inline: 0.25rem; }
}

@media print {
  .pinpointed :global(:is(th, td)) { height: auto; padding: 0.35rem 0.1rem; font-size: 0.7rem; }
}
