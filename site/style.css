@import "stet/look";

@palette { color: #1b5f9c; gray: warm }

:root {
  --font-size: 14px;
  --radius: 8px;

  /* The map is a sheet of paper, so these stay the same in dark mode. */
  --map-safe: #14794f;
  --map-danger: #c9302c;
  --map-bags: #f2b544;
  --map-caution: #ffdf2b;
  --map-suggested: #8a2be2;
  --map-ink: #1d2b3a;
}

html, body { background: light-dark(#f4f1ea, #0f0d0b) }
h2 { font-size: 1rem; margin: 0 }

/* The page is only as wide as lets the map, and the strip under it, fit in the window's height. */
.app {
  max-width: calc(max(47rem, (100dvh - 10.5rem) * 1.5) + 25.75rem);
  margin-inline: auto;
  padding: 0 1rem 2rem;
}

.desk {
  display: grid;
  grid-template-columns: minmax(0, 1fr) 23rem;
  grid-template-rows: auto 1fr;
  gap: 0.75rem;
  align-items: start;
}

.report, .details { display: grid; grid-template-columns: minmax(0, 1fr); gap: 0.75rem }
.report { grid-row: span 2 }
.card { padding: 0.9rem 1rem; --gap: 0.6rem }
.board { padding: 0; overflow: hidden }

.charts {
  display: grid;
  grid-template-columns: repeat(auto-fit, minmax(min(22rem, 100%), 1fr));
  gap: 0.75rem;
}

.pair { display: grid; grid-template-columns: 1fr 1fr; gap: 0.6rem 0.75rem }
.field { min-width: 0 }
.field input { min-width: 0; width: 100% }

@media screen and (max-width: 60rem) {
  .app { padding-inline: 0.5rem }
  .desk { grid-template-columns: minmax(0, 1fr) }
}

@media print {
  html, body { background: none; print-color-adjust: exact }
  .app { max-width: none; padding: 0 }
  .desk { display: block }
  .report { grid-template-columns: 1fr 1fr; margin-block: 0.75rem }
  .charts { grid-template-columns: 1fr 1fr }
  .card { break-inside: avoid }
  .screen-only { display: none }
}
