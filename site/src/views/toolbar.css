.toolbar { justify-content: end; margin-block: -0.35rem }
p { flex: 1 1 18rem; margin: 0; color: var(--muted-foreground) }
