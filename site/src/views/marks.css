.selection {
  fill: none;
  stroke: #fff;
  stroke-width: 42;
  stroke-linecap: round;
  stroke-linejoin: round;
  opacity: 0.85;
}

.grip { fill: #fff; stroke: #1d2b3a; stroke-width: 3 }
.grip.bend { stroke-width: 2; opacity: 0.85 }
.cursor { fill: rgb(255 255 255 / 0.3); stroke: #1d2b3a; stroke-width: 2 }
