.summary { padding: 0; overflow: hidden }

.verdict {
  display: flex;
  align-items: center;
  gap: 0.75rem;
  min-height: 5.4rem;
  padding: 0.75rem 1rem;
  color: #fff;
  background: #935a00;
  transition: background-color 0.3s;
}

.verdict[data-verdict="holds"] { background: var(--map-safe) }
.verdict[data-verdict="holds_with_cautions"] { background: var(--map-caution); color: var(--map-ink) }
.verdict[data-verdict="floods"] { background: var(--map-danger) }
.verdict :global(svg) { flex: none; width: 2rem; height: 2rem }
.verdict h2 { font-size: 1.1rem; line-height: 1.25; color: inherit }
p { margin: 0.15rem 0 0; line-height: 1.3 }

.gauges {
  display: grid;
  grid-template-columns: 1fr 1fr;
  gap: 1rem;
  margin: 0;
  padding: 0.8rem 1rem;
}

dd { margin: 0 }
dt, .note { color: var(--muted-foreground); font-size: 0.8rem }

.figure {
  font-size: 1.7rem;
  font-weight: 700;
  line-height: 1.2;
  font-variant-numeric: tabular-nums;
}

.track {
  height: 0.45rem;
  margin-block: 0.25rem;
  border-radius: 1rem;
  background: var(--muted);
  overflow: hidden;
}

.track span { display: block; height: 100%; background: var(--map-bags); transition: width 0.15s }
.over .track span { background: var(--map-danger) }
.over .figure { color: light-dark(var(--map-danger), #ff8a7a) }
