@import "stet/look";

@palette { color: #1b5f9c; gray: warm }

:root {
  --font-size: 14px;
  --radius: 8px;

  /* The map is a sheet of paper, so these stay the same in dark mode. */
  --map-safe: #14794f;
  --map-danger: #c9302c;
  --map-bags: #f2b544;
}

html, body { background: light-dark(#f4f1ea, #14181d) }
h2 { font-size: 1rem; margin: 0 }

.app { max-width: 100rem; margin-inline: auto; padding: 0 1rem 2rem }

.desk { display: grid; grid-template-columns: minmax(0, 1fr) 23rem; grid-template-rows: auto 1fr; gap: 0.75rem; align-items: start }
.report, .details { display: grid; grid-template-columns: minmax(0, 1fr); gap: 0.75rem }
.report { grid-row: span 2 }
.card { padding: 0.9rem 1rem; --gap: 0.6rem }
.board { padding: 0; overflow: hidden }
.charts { display: grid; grid-template-columns: repeat(auto-fit, minmax(min(22rem, 100%), 1fr)); gap: 0.75rem }
.pair { display: grid; grid-template-columns: 1fr 1fr; gap: 0.6rem 0.75rem }
.field { min-width: 0 }
.field input { min-width: 0; width: 100% }

@media (max-width: 60rem) {
  .app { padding-inline: 0.5rem }
  .desk { grid-template-columns: minmax(0, 1fr) }
}
