path { stroke: var(--border) }

text {
  fill: var(--muted-foreground);
  font-size: 12px;
  text-anchor: end;
  dominant-baseline: central;
}
