.hatch { fill: #f0a01e }
.raised { fill: url(#hatch); opacity: 0.6 }
.lowered { fill: #fff; opacity: 0.3 }
.new-level { stroke: light-dark(#10324a, #fff); stroke-width: 2.5; stroke-dasharray: 7 5 }
.ghost-barge { opacity: 0.6; filter: saturate(0.3) brightness(1.3) }
