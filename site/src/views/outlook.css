svg { width: 100% }
text { font-size: 12px }
.tick { fill: var(--muted-foreground); text-anchor: middle }
.under { fill: var(--map-bags); opacity: 0.3 }

.curve {
  fill: none;
  stroke: light-dark(#a9690c, var(--map-bags));
  stroke-width: 2.5;
  stroke-linejoin: round;
}

.pile { stroke: var(--foreground); stroke-width: 1.2; stroke-dasharray: 5 4 }
.pile-label { fill: var(--foreground); font-weight: 600 }
.now { fill: var(--primary); stroke: var(--card); stroke-width: 2 }
