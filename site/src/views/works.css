path { fill: none; stroke-linecap: round; stroke-linejoin: round }
text { text-anchor: middle; dominant-baseline: central }

.building { --roof: #f4efe4; --edge: #8d8471; --name: #5c5443 }
.building.matters { --roof: #5b6675; --edge: #fff; --name: #fff }
.building.matters[data-status="protected"] { --roof: var(--map-safe) }
.building.matters[data-status="flooded"] { --roof: var(--map-danger) }
.shadow { fill: rgb(20 30 40 / 0.22) }
.roof { fill: var(--roof); stroke: var(--edge); stroke-width: 1.5; transition: fill 0.3s }
.building:not(.matters)[data-status="flooded"] { --roof: #cfe2ee; --edge: #5d83a0; --name: #35566f }
.matters .roof { stroke-width: 3 }

.building text {
  font-size: 17px;
  fill: var(--name);
  stroke: var(--roof);
  stroke-width: 5;
  paint-order: stroke;
  stroke-linejoin: round;
  transition: stroke 0.3s;
}

.matters text { font-size: 19px; font-weight: 650 }
.sign { stroke: #fff; stroke-width: 4 }

.drain { --metal: #1d2b3a }
.drain.plugged { --metal: var(--map-safe) }
.pipe { stroke: var(--metal); stroke-width: 4; stroke-dasharray: 1 10; opacity: 0.75 }
.mouth { fill: var(--metal); stroke: #fff; stroke-width: 2.5 }
.bars { stroke: #fff; stroke-width: 2.5 }

.wall { stroke: #4b4a4d; stroke-width: 22 }
.coping { stroke: #a3a09d; stroke-width: 15; stroke-dasharray: 26 2.5; stroke-linecap: butt }
.coping.drowned { stroke: #6db1e2 }

.stack { stroke: #6b4310; stroke-width: 25 }
.bags { stroke: var(--map-bags); stroke-width: 17; stroke-dasharray: 5 19 }
.bags.too-tall { stroke: #ff8a7a }

.tag rect { fill: #fff8e8; stroke: #6b4310; stroke-width: 1.5 }
.tag text { font-size: 16px; font-weight: 700; fill: #54330a }

@media screen and (max-width: 40rem) {
  .matters text { font-size: 28px }
}
