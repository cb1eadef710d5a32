.results { display: grid; grid-template-columns: minmax(0, 1fr); gap: 1.25rem; }
header { padding: 0.75rem 0 0.4rem; }
