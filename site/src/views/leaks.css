.casing, .trail { fill: none; stroke-linecap: round; stroke-linejoin: round }
.casing { stroke: #fff; stroke-width: 9; opacity: 0.85 }
.trail { stroke: var(--map-danger); stroke-width: 5; stroke-dasharray: 11 11 }
.arrow { fill: var(--map-danger); stroke: #fff; stroke-width: 1; stroke-linejoin: round }
.loose-end { fill: none; stroke: var(--map-danger); stroke-width: 4 }
.pin path { fill: var(--map-danger); stroke: #fff; stroke-width: 2.5; stroke-linejoin: round }

.pin text {
  fill: #fff;
  font-size: 19px;
  font-weight: 700;
  text-anchor: middle;
  dominant-baseline: central;
}

@media (prefers-reduced-motion: no-preference) {
  .trail { animation: flow 0.9s linear infinite }
}

@keyframes flow { to { stroke-dashoffset: -22 } }

.numeral {
  display: grid;
  place-items: center;
  flex: none;
  width: 1.5rem;
  height: 1.5rem;
  border-radius: 50%;
  background: var(--map-danger);
  color: #fff;
  font-weight: 700;
}
