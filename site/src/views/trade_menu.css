.trade { display: grid; gap: 0.1rem; padding-block: 0.3rem; text-align: start }
.trade small { color: var(--muted-foreground) }
