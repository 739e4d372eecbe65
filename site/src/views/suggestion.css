.suggested * { fill: none; stroke-linecap: round }
.halo { stroke: #fff; stroke-width: 23 }
.to-lay { stroke: var(--map-suggested); stroke-width: 16 }
.dashes { stroke: #fff; stroke-width: 3; stroke-dasharray: 8 9 }
.to-plug { stroke: var(--map-suggested); stroke-width: 8 }
.stopped { stroke: var(--map-suggested); stroke-width: 12; opacity: 0.4 }
.going { stroke: #fff; stroke-width: 27; opacity: 0.6 }
.struck { stroke: var(--map-ink); stroke-width: 4 }

.suggest { outline: none; gap: 0 }
.suggest > .row { --gap: 0.4rem }
.suggest:has(.would-be) { border-color: var(--map-suggested); box-shadow: 0 0 0 1px var(--map-suggested) }
h2 { flex: 1 }
p { margin: 0; line-height: 1.3 }
.outcome > * { margin-top: 0.75rem }

/* It keeps its room, so that the slider below doesn't jump from under the pointer. */
.out-of-date { visibility: hidden }

ul { display: grid; gap: 0.35rem; margin: 0; padding: 0; list-style: none }
li { display: flex; align-items: center; gap: 0.6rem; margin: 0; overflow-wrap: anywhere }
.changes i { flex: none; width: 1.4rem; height: 0.8rem; border-radius: 1rem }
.lay { background: var(--map-suggested) }
.changes .plug { width: 1.1rem; height: 1.1rem; margin-inline: 0.15rem; border: 3px solid var(--map-suggested) }
.remove { display: grid; place-content: center; background: #f0dcb4; color: var(--map-ink); font-style: normal }
.remove::before { content: "✕" / "" }
.fates div { display: grid; flex: 1; min-width: 0; line-height: 1.3 }
.fates strong { font-weight: 550 }

.would-be {
  display: grid;
  grid-template-columns: repeat(3, auto);
  gap: 0.4rem 1rem;
  margin: 0;
  padding: 0.6rem 0.75rem;
  border-radius: var(--radius);
  background: var(--muted);
}

.whole { grid-column: 1 / -1 }
dt { color: var(--muted-foreground); font-size: 0.8rem }
dd { margin: 0; font-size: 1.1rem; font-weight: 700; font-variant-numeric: tabular-nums }

@media print {
  .suggest, .suggested * { display: none }
}
