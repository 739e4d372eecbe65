.doubted { fill: none; stroke: var(--map-caution); stroke-width: 12; opacity: 0.55 }

.caution path, .caution circle {
  fill: var(--map-caution);
  stroke: var(--map-ink);
  stroke-width: 3;
  stroke-linejoin: round;
}

.caution text {
  fill: var(--map-ink);
  font-size: 19px;
  font-weight: 700;
  text-anchor: middle;
  dominant-baseline: central;
}

.diamond {
  display: grid;
  place-items: center;
  flex: none;
  width: 1.9rem;
  height: 1.9rem;
  clip-path: polygon(50% 0, 100% 50%, 50% 100%, 0 50%);
  background: var(--map-caution);
  color: var(--map-ink);
  font-weight: 700;
}
