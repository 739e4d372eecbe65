path { fill-rule: evenodd }
.seabed { fill: #b9cbb0 }
.band { stroke: rgb(96 78 40 / 0.16); stroke-width: 1.2 }
.band.whole-meter { stroke: rgb(96 78 40 / 0.4); stroke-width: 1.8 }
.hatch { fill: var(--map-safe); opacity: 0.22 }
.flood { fill: rgb(58 160 230 / 0.45); stroke: #fff; stroke-width: 2.5; stroke-opacity: 0.85 }
.deeper { fill: rgb(24 116 200 / 0.2) }
.sea { fill: #1b5489; fill-opacity: 0.88; stroke: #d5ecfb; stroke-width: 2; stroke-opacity: 0.6 }
.wave { fill: none; stroke: #fff; stroke-opacity: 0.16; stroke-width: 2; stroke-linecap: round }

.scale path { fill: none; stroke: #fff; stroke-width: 3; filter: drop-shadow(0 0 2px #123) }

.scale text {
  fill: #fff;
  stroke: #1b5489;
  stroke-width: 4;
  paint-order: stroke;
  font-size: 18px;
  text-anchor: middle;
}

.legend {
  display: flex;
  flex-wrap: wrap;
  gap: 0.25rem 1.1rem;
  margin: 0;
  padding: 0.45rem 1rem;
  border-top: 1px solid var(--border);
  color: var(--muted-foreground);
  font-size: 0.8rem;
  list-style: none;
}

.legend li { display: flex; align-items: center; gap: 0.4rem; margin: 0 }
.ramp { display: flex; border-radius: 3px; overflow: hidden }
.ramp i { width: 0.4rem; height: 0.8rem }
.swatch { width: 1.2rem; height: 0.8rem; border-radius: 3px }
.wet { background: #7ab5d3 }
.kept-dry { background: repeating-linear-gradient(-45deg, #8fbb98 0 2px, #dbe5c0 2px 5px) }
.stone { background: #a3a09d; border: 2px solid #4b4a4d }
.sand { background: var(--map-bags); border: 2px solid #6b4310 }
.ring { width: 0.9rem; height: 0.9rem; border: 2px solid var(--map-danger); border-radius: 50% }

.lozenge {
  width: 0.75rem;
  height: 0.75rem;
  border: 1px solid var(--map-ink);
  background: var(--map-caution);
  rotate: 45deg;
}
