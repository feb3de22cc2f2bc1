strong { color: var(--success); font-size: 1rem }
small { color: var(--muted-foreground) }
