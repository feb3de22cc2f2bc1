.mixer { display: grid; grid-template-columns: minmax(0, 1fr); gap: 0.9rem }
header { display: flex; align-items: center; justify-content: space-between }
h2 { margin: 0; font-size: 1rem }
ul { display: grid; grid-template-columns: minmax(0, 1fr); gap: 0.5rem; margin: 0; padding: 0; list-style: none }

.strip {
  display: grid;
  grid-template-columns: auto auto 1fr;
  gap: 0.3rem 0.5rem;
  padding: 0.55rem 0.75rem 0.7rem;
  border: 1px solid var(--border);
  border-radius: 0.75rem;
  background: #ffffff08;
  transition: border-color 0.2s, background-color 0.2s;
}
.strip.selected { border-color: var(--tone); background: color-mix(in oklab, var(--tone) 11%, transparent) }
.name { grid-area: 1 / 1 / 2 / -1; display: flex; align-items: center; justify-content: start; gap: 0.5rem; min-width: 0; margin-inline-end: 2rem; font-weight: 700 }
.pencil { grid-area: 1 / 3; justify-self: end; margin-inline-end: -0.4rem; color: var(--muted-foreground) }
.setting { display: grid; grid-template-rows: auto 1fr; gap: 0.15rem; align-items: center }
.setting small { color: var(--muted-foreground) }
.result { text-align: end }
.turnover { color: var(--tone) }

label.picker select { flex: 1; width: 0; text-overflow: ellipsis }
.clock-times { margin-top: -0.5rem; color: var(--muted-foreground); text-align: end }
