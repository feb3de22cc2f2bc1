@import "stet/look";

@palette { color: #7a4fd6; gray: warm; buttons: ink }

:root { --radius: 0.55rem; --paper: light-dark(#f6f2ea, #0e0d0b); --alarm: light-dark(#e5383b, #ff6b66) }
body { background: var(--paper) }

/* A category's class sets the hue from which everything of that category is colored. None is red,
   which is kept for repeats. */
.color-teal { --hue: 185; --tone: #2cc9b7 }
.color-gold { --hue: 85; --tone: #edb93c }
.color-violet { --hue: 300; --tone: #b694fa }
.color-blue { --hue: 248; --tone: #5fb0fa }
.color-pink { --hue: 350; --tone: #f78ac0 }
.color-lime { --hue: 130; --tone: #9ed060 }
[class*="color-"] {
  --first-shade: light-dark(oklch(0.92 0.06 calc(var(--hue) + 14)), oklch(0.74 0.13 calc(var(--hue) + 14)));
  --last-shade: light-dark(oklch(0.54 0.17 calc(var(--hue) - 20)), oklch(0.3 0.1 calc(var(--hue) - 20)));
}

/* The frame: the controls stay in view beside whatever they change. */
.studio { display: grid; grid-template-columns: 23rem minmax(0, 1fr) }
.console {
  position: sticky;
  top: 0;
  display: grid;
  grid-template-columns: minmax(0, 1fr);
  align-content: start;
  gap: 1.1rem;
  height: 100dvh;
  padding: 1.25rem;
  overflow-y: auto;
  background: #1d1a17;
  color: var(--foreground);
}
.console h1 { display: flex; align-items: center; gap: 0.6rem; font-size: 1.15rem }
.console h1 svg { color: #b694fa }
main { display: grid; grid-template-columns: minmax(0, 1fr); align-content: start; gap: 1.25rem; width: 100%; max-width: 84rem; margin-inline: auto; padding: 1.25rem 1.75rem 3rem }

@media (max-width: 62rem), print {
  .studio { grid-template-columns: minmax(0, 1fr) }
  .console { position: static; height: auto }
  main { padding-inline: 0.75rem }
}

/* Each topic has a panel. */
.panel { --background: var(--card); display: grid; grid-template-columns: minmax(0, 1fr); gap: 1rem; padding: 1.25rem 1.5rem 1.5rem; border: 1px solid var(--border); border-radius: 1rem; background: var(--card) }
.panel > header { display: flex; flex-wrap: wrap; align-items: center; justify-content: space-between; gap: 0.75rem 1.5rem }
.panel > header > * { max-width: 100% }
.panel :is(h2, h3, hgroup) { margin: 0 }
.panel h2 { font-size: 1.3rem }
@media (max-width: 40rem) { .panel { padding: 1rem 0.85rem } }

/* Small parts that several views share. */
.dot { display: inline-block; flex: none; width: 0.65rem; height: 0.65rem; border-radius: 50%; background: var(--tone) }
/* A badge keeps hold of its hidden words, which would otherwise widen the page from a scrolling tab. */
.badge { position: relative }
.clipped { overflow: hidden; text-overflow: ellipsis; white-space: nowrap }
.stepper { display: inline-flex; align-items: center; border-radius: var(--radius); background: #ffffff12 }
.stepper > :is(output, input) { width: 1.6rem; min-height: 0; padding: 0.2rem 0; border: 0; background: none; box-shadow: none; font-weight: 700; text-align: center }
.stepper > input { width: 2.6rem }
label.inline { display: flex; flex-wrap: wrap; align-items: center; gap: 0.5rem; color: var(--muted-foreground); font-weight: 400 }
label.inline select { width: auto }
.legend { display: flex; flex-wrap: wrap; gap: 0.3rem 1.25rem; margin: 0; padding: 0; color: var(--muted-foreground); font-size: 0.8rem; list-style: none }
.legend li { display: flex; align-items: center; gap: 0.4rem; margin: 0 }
.swatch { flex: none; width: 0.8rem; height: 0.8rem; border-radius: 2px }
.times { display: grid; grid-template-columns: 1fr 1fr; gap: 0.75rem }

/* A printer and a contrast theme both drop backgrounds, and these marks are drawn with them. */
.dot, .swatch, .hour, .column, .current .songs, .gauge, .disc, .shares { print-color-adjust: exact; forced-color-adjust: none }
