.advice { outline: none; overflow-wrap: anywhere }
p { width: 100%; margin: 0; padding: 0.6rem 0.75rem; border: 1px solid transparent; border-radius: 0.7rem; background: var(--muted); color: var(--muted-foreground) }
