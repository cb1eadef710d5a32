.actions { display: flex; flex-wrap: wrap; gap: 0.4rem; margin-bottom: 0.5rem; }

/* Where there's room, the buttons share a line with the page's name. */
@media (min-width: 60rem) {
  .actions { justify-content: end; margin-top: -2.9rem; }
}

@media print {
  .actions { display: none; }
}
