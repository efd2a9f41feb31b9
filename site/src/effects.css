.pouring { animation: gush var(--fill-time) }

.pouring path {
  stroke: #7cc8ee;
  stroke-width: 7;
  stroke-dasharray: 26 5;
  animation: fall 200ms linear infinite;
}

.pouring text { font-size: 20px; fill: var(--thirsty) }

@keyframes gush { 0%, 100% { opacity: 0 } 12%, 75% { opacity: 1 } }
@keyframes fall { to { stroke-dashoffset: -31 } }

.confetti { transform-box: fill-box; transform-origin: center; animation: flutter 2.6s ease-in }
.color-0 { fill: #c8372d }
.color-1 { fill: #f2c14e }
.color-2 { fill: #1f7a4d }
.color-3 { fill: #fff }

@keyframes flutter { to { translate: 50px 480px; rotate: 900deg } }
