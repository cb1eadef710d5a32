.results { display: grid; grid-template-columns: minmax(0, 1fr); gap: 1.25rem; }
header { display: flex; flex-wrap: wrap; justify-content: space-between; align-items: end; gap: 1rem; padding: 0.75rem 0 0.4rem; }
