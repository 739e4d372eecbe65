svg { width: 100% }
.water { fill: rgb(58 160 230 / 0.25) }
.ground { fill: light-dark(#cdbf98, #6f664d) }
.masonry { fill: #8d8a87 }
.courses { fill: var(--map-bags); stroke: #8a5a1a; stroke-width: 0.6 }
.level { stroke: light-dark(#125a9c, #8cc8f5); stroke-width: 2; stroke-dasharray: 7 4 }
.bracket { fill: none; stroke: var(--muted-foreground) }
text { fill: var(--foreground); font-size: 12px; font-weight: 600; text-anchor: middle }
