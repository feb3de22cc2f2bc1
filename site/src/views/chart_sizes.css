.sizes { display: flex; flex-wrap: wrap; gap: 1rem 2rem; padding-top: 1rem; border-top: 1px solid var(--border) }
.sizes > div { display: grid; flex: 1 1 20rem; grid-template-rows: auto 1fr; gap: 0.6rem; min-width: 0; outline: none }
.sizes > div + div { flex-basis: 28rem }
h3 { font-size: 0.9rem }

.bars { display: flex; gap: 0.25rem; min-width: 0; height: 5.75rem; margin: 0; padding: 0; list-style: none }
.bars li { display: flex; flex: 1; flex-direction: column-reverse; min-width: 0; margin: 0; color: var(--muted-foreground); font-size: 0.78rem; text-align: center }
.column { height: calc(var(--fill) * 3rem + 3px); border-radius: 3px; background: color-mix(in oklab, var(--alarm) 45%, var(--card)); transition: height 0.3s }
.current .column { background: var(--alarm) }
.clear .column { background: var(--success-mark) }
.count { font-size: 0.7rem }
.songs { margin-top: 0.25rem; border-radius: 1rem; color: var(--foreground); font-weight: 600 }
.current .songs { background: var(--foreground); color: var(--card) }

.offers { display: flex; flex-wrap: wrap; gap: 0.5rem }
.no-offer { display: grid; flex: 1; place-content: center; margin: 0; padding: 0.75rem 1.5rem; border-radius: 0.7rem; background: var(--muted); color: var(--muted-foreground) }
