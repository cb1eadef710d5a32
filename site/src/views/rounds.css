.actions { display: flex; flex-wrap: wrap; gap: 0.4rem; margin-bottom: 0.5rem; }

/* The tabs wrap, since the chosen one is usually the last. */
.report-tabs { flex-wrap: wrap; row-gap: 0; }
.report-tabs :global([role="tab"]) { max-width: 100%; height: auto; padding-block: 0.55rem; white-space: normal; text-align: start; }

/* Where there's room, the buttons share a line with the page's name. */
@media (min-width: 60rem) {
  .actions { justify-content: end; margin-top: -2.9rem; }
}

@media print {
  .actions { display: none; }
}
