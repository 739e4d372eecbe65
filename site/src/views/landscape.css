path { fill-rule: evenodd }
.seabed { fill: #b9cbb0 }
.band { stroke: rgb(96 78 40 / 0.16); stroke-width: 1.2 }
.band.whole-meter { stroke: rgb(96 78 40 / 0.4); stroke-width: 1.8 }
.hatch { fill: var(--map-safe); opacity: 0.22 }
.flood { fill: rgb(58 160 230 / 0.45); stroke: #fff; stroke-width: 2.5; stroke-opacity: 0.85 }
.deeper { fill: rgb(24 116 200 / 0.2) }
.sea { fill: #1b5489; fill-opacity: 0.88; stroke: #d5ecfb; stroke-width: 2; stroke-opacity: 0.6 }
.wave { fill: none; stroke: #fff; stroke-opacity: 0.16; stroke-width: 2; stroke-linecap: round }
