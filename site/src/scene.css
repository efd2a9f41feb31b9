.scene {
  display: block;
  width: 100%;
  font-weight: 700;
  text-anchor: middle;
  user-select: none;
}

.scene :global(text) { dominant-baseline: central }

.bank { fill: light-dark(#6ea763, #2a4d3d) }
.bed { fill: light-dark(#4d6158, #25323a) }
.brick { fill: light-dark(#e3cba8, #4d4754) }
.mortar { stroke: light-dark(#cfb38b, #403b48); fill: none }
.stone { fill: light-dark(#f6eedd, #797382) }
.foundation { fill: var(--foundation) }

.gauge rect { fill: light-dark(#fffaf0cc, #ffffff1a) }
.gauge text { font-size: 11px; fill: light-dark(#5d4b33, #d8d3de) }

.place { font-size: 11px; font-weight: 400; letter-spacing: 1px; text-transform: uppercase; fill: #b4c4bf }
.level { font: 700 28px var(--font-heading); fill: #fff6df }
.level.fixed { fill: #a9d6ea }

.pool, .afloat { transition: translate var(--fill-time) ease-in-out }
.barge { transition: translate var(--sail-time) linear }

.water {
  fill: var(--water);
  fill-opacity: 0.8;
  stroke: #e9f8ff;
  stroke-width: 2;
  translate: -1px 0;
  animation: ripple 2.5s linear infinite;
}

.spill { animation: appear 300ms var(--fill-time) backwards }
.slide { fill: var(--water); fill-opacity: 0.8 }
.foam { fill: none; stroke: #e9f8ff; stroke-width: 2.5; stroke-dasharray: 9 3; animation: flow 600ms linear infinite }

@keyframes appear { from { opacity: 0 } }
@keyframes flow { to { stroke-dashoffset: -12 } }
@keyframes ripple { to { translate: -29px 0 } }

/* A gate shuts at once, but waits for the water to settle before it opens. */
.leaf, .shut, .signal circle { transition: 250ms }
.leaf.open, .open .shut, .open .signal circle { transition-delay: calc(var(--fill-time) - 200ms) }

.leaf { scale: 0 1; fill: light-dark(#c29a68, #63523f); stroke: light-dark(#96703f, #3a2f27); stroke-width: 1.5 }
.leaf path { fill: none }
.leaf.open { scale: 1 1 }
.leaf.open.inward { scale: -1 1 }
.shut { fill: var(--timber); stroke: #2a1a0e; stroke-width: 1.5 }
.shut path { stroke-width: 6 }
.open .shut { opacity: 0; scale: 0 1 }
.post { fill: var(--iron) }

.signal { translate: 0 -32px }
.signal circle { fill: var(--sign-shut); stroke: var(--sign-shut-rim); stroke-width: 4 }
.signal text { font-size: 17px; fill: var(--sign-text) }
.open .signal circle { fill: var(--sign-open); stroke: var(--sign-open-rim); stroke-width: 2 }

/* On a phone the small print goes, and the signs grow. */
@container (max-width: 36rem) {
  .gauge, .place { display: none }
  .signal { scale: 1.7; translate: 0 -26px }
  .level { font-size: 44px; translate: 0 8px }
}
