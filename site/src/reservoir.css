.legs { fill: none; stroke: var(--iron); stroke-width: 3; opacity: 0.55 }
.pipe { fill: none; stroke: var(--iron); stroke-width: 7; stroke-linecap: round }
.valve { fill: #c8372d; stroke: var(--iron); stroke-width: 3 }
.tank { fill: light-dark(#eef6f6, #1b2a3d) }
.stored { fill: var(--water); transition: translate var(--fill-time) ease-in-out }
.rim { fill: none; stroke: var(--iron); stroke-width: 5 }
.lid { fill: #c8372d }

.water-left {
  font-size: 42px;
  fill: #fff;
  stroke: #123c56;
  stroke-width: 6;
  stroke-linejoin: round;
  paint-order: stroke;
}
