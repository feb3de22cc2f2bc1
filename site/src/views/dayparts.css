section { outline: none }
.clocks { display: grid; flex: 1 1 16rem; grid-template-columns: minmax(0, 1fr); align-content: start; gap: 0.5rem; min-width: 0; margin: 0; padding: 0; list-style: none }
.clocks li { display: flex; align-items: center; gap: 0.6rem; margin: 0 }
.clocks li > div { display: grid; flex: 1; grid-template-columns: minmax(0, 1fr); min-width: 0; overflow-wrap: anywhere }
.clocks small { color: var(--muted-foreground) }
.clocks .mark { flex: none; width: 1.5rem; height: 1.5rem; border-radius: 0.3rem }

.schedule { display: flex; flex-wrap: wrap; align-items: start; gap: 1rem 2rem }
.map { display: grid; flex: 2 1 26rem; grid-template-columns: auto minmax(0, 1fr); align-items: center; gap: 2px 0.6rem; min-width: 0; color: var(--muted-foreground); font-size: 0.78rem }
.ticks { grid-column: 2; display: grid; grid-template-columns: repeat(4, minmax(0, 1fr)); white-space: nowrap }
.ticks span { padding-inline-start: 0.25rem; border-inline-start: 1px solid var(--border) }
.cells { display: grid; grid-template-columns: repeat(24, minmax(0, 1fr)); gap: 2px; height: 1.25rem }

.mark { display: grid; place-content: center; border-radius: 2px; background: var(--secondary); color: var(--muted-foreground); font-size: 0.75rem; font-weight: 700; line-height: 1 }
.mark[class*="letter-"] { background: light-dark(oklch(0.86 0.07 var(--tint)), oklch(0.42 0.07 var(--tint))); color: var(--foreground) }
.letter-a { --tint: 60 }
.letter-b { --tint: 260 }
.letter-c { --tint: 150 }
.letter-d { --tint: 330 }
.letter-e { --tint: 105 }
.letter-f { --tint: 210 }

@media (max-width: 40rem) {
  .map { column-gap: 0.3rem; font-size: 0.7rem }
  .cells { column-gap: 1px }
  .cells .mark { font-size: 0.68rem }
}
