.axis { padding: 0.35rem 0; border-top: 1px solid var(--muted-foreground); color: var(--muted-foreground); font-size: 0.78rem; justify-items: center; }

@media (max-width: 46rem) {
  .minor { visibility: hidden; }
}
