.chart { display: grid; grid-template-columns: auto minmax(0, 1fr); gap: 0.2rem 0.6rem; color: var(--muted-foreground); font-size: 0.78rem; break-inside: avoid }
.axis { grid-column: 2; display: grid; grid-template-columns: repeat(8, minmax(0, 1fr)); white-space: nowrap }
.axis span { padding-inline-start: 0.25rem; border-inline-start: 1px solid var(--border) }
.day-name { padding-top: 0.4rem }
.day { display: grid; grid-template-columns: repeat(24, minmax(0, 1fr)); gap: 2px; padding-bottom: 8px }
.hour { display: flex; height: 1.9rem; background: var(--secondary) }

.play { position: relative; flex: 1; background: color-mix(in oklch, var(--first-shade), var(--last-shade) calc(var(--place) * 100%)); cursor: pointer }
.play:hover { z-index: 2; outline: 2px solid var(--foreground) }
.play.followed { z-index: 1; background: var(--foreground); box-shadow: 0 0 0 1px var(--card) }
.play.repeat::after { content: ""; position: absolute; inset: calc(100% + 2px) 0 auto; height: 3px; background: var(--alarm) }

.ramp { width: 2.5rem; background: linear-gradient(in oklch to right, var(--first-shade), var(--last-shade)) }
.ink { width: 0.4rem; background: var(--foreground) }
.alarm { height: 3px; background: var(--alarm) }

@media (max-width: 40rem) {
  .chart { font-size: 0.7rem; column-gap: 0.3rem }
  .axis span:nth-child(even) { visibility: hidden }
  .day { gap: 0 }
  .hour { height: 1.4rem }
}
