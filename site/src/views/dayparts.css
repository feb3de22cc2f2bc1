section { outline: none }
.clocks { display: grid; flex: 1 1 16rem; grid-template-columns: minmax(0, 1fr); align-content: start; gap: 0.5rem; min-width: 0; margin: 0; padding: 0; list-style: none }
.clocks li { display: flex; align-items: center; gap: 0.6rem; margin: 0 }
.clocks li > div { display: grid; flex: 1; grid-template-columns: minmax(0, 1fr); min-width: 0 }
.clocks small { color: var(--muted-foreground) }
