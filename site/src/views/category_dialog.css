textarea { min-height: 8rem; max-height: 35dvh }
.removal { display: grid; gap: 0.5rem; margin-top: 1.25rem; padding-top: 1rem; border-top: 1px solid var(--border) }
.removal small { color: var(--muted-foreground) }
.forecast { display: grid; gap: 0.5rem }
.forecast p { margin: 0 }
.forecast .alert { overflow-wrap: anywhere }
