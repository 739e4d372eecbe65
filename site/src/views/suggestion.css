.suggest { outline: none; gap: 0 }
.suggest > .row { --gap: 0.4rem }
.suggest:has(.would-be) { border-color: var(--map-suggested); box-shadow: 0 0 0 1px var(--map-suggested) }
h2 { flex: 1 }
p { margin: 0; line-height: 1.3 }
.outcome > * { margin-top: 0.75rem }

/* It keeps its room, so that the slider below doesn't jump from under the pointer. */
.out-of-date { visibility: hidden }

ul { display: grid; gap: 0.35rem; margin: 0; padding: 0; list-style: none }
li { display: flex; align-items: center; gap: 0.6rem; margin: 0; overflow-wrap: anywhere }
.fates div { display: grid; flex: 1; min-width: 0; line-height: 1.3 }
.fates strong { font-weight: 550 }

.would-be {
  display: grid;
  grid-template-columns: repeat(3, auto);
  gap: 0.4rem 1rem;
  margin: 0;
  padding: 0.6rem 0.75rem;
  border-radius: var(--radius);
  background: var(--muted);
}

.whole { grid-column: 1 / -1 }
dt { color: var(--muted-foreground); font-size: 0.8rem }
dd { margin: 0; font-size: 1.1rem; font-weight: 700; font-variant-numeric: tabular-nums }

@media print {
  .suggest { display: none }
}
