.advice { outline: none; overflow-wrap: anywhere }
.advice > * { width: 100%; margin: 0; padding: 0.6rem 0.75rem; border: 1px solid transparent; border-radius: 0.7rem }
button { display: flex; flex-wrap: wrap; align-items: baseline; justify-content: start; gap: 0.1rem 1.25rem; background: var(--success-soft); text-align: start; white-space: normal }
.advice > button:hover { border-color: var(--success-mark) }
p { background: var(--muted); color: var(--muted-foreground) }
