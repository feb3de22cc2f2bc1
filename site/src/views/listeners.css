.people { display: grid; grid-template-columns: repeat(4, minmax(0, 1fr)); gap: 0.6rem; overflow: visible; border: 0; box-shadow: none }
.people :global([role=tab]) { display: grid; grid-template-columns: minmax(0, 1fr); gap: 0.3rem; height: auto; margin: 0; padding: 0.8rem 1rem 1rem; border: 1px solid var(--border); border-radius: 0.75rem; box-shadow: none; text-align: start }
.people :global([role=tab][aria-selected=true]) { border-color: var(--foreground); background: var(--muted) }
.who { display: flex; align-items: center; gap: 0.45rem; font-weight: 600 }
.percent { color: var(--foreground); font-size: 1.7rem }
.gauge { height: 4px; border-radius: 2px; background: var(--accent) }
.gauge span { display: block; height: 100%; border-radius: inherit; background: var(--alarm); transition: width 0.3s }
.habit { flex: 1 1 20rem; margin: 0 }

/* The look writes a chosen tab in HighlightText, which can't be read on our own background. */
@media (forced-colors: active) {
  .people :global([role=tab][aria-selected=true]) { border-color: Highlight; box-shadow: inset 0 0 0 2px Highlight; background: Canvas; color: CanvasText }
  .percent { color: inherit }
}

@media (max-width: 40rem) { .people { grid-template-columns: repeat(2, minmax(0, 1fr)) } }
