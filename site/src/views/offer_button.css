button { padding: 0.6rem 0.75rem; border: 1px solid transparent; border-radius: 0.7rem; background: var(--success-soft); text-align: start }
button:hover { border-color: var(--success-mark) }
strong { color: var(--success); font-size: 1rem }
small { color: var(--muted-foreground) }

/* The chart's offers are tiles in a row, and a listener's has a line to itself. */
.offer { display: grid; flex: 1 0 auto; place-content: center start; gap: 0.1rem; white-space: nowrap }
.for-listener { display: flex; flex-wrap: wrap; align-items: baseline; justify-content: start; gap: 0.1rem 1.25rem; width: 100%; margin: 0; white-space: normal }
