.sky-top { stop-color: light-dark(#9fd3ea, #0d1730) }
.sky-bottom { stop-color: light-dark(#fbf1d4, #3a3f6b) }
.stars { fill: light-dark(transparent, #e8ecff) }
.sun, .halo { fill: light-dark(#ffd866, #f1efdc) }
.halo { opacity: 0.2 }
.cloud { fill: light-dark(#ffffffd9, #ffffff1f); animation: drift 40s ease-in-out infinite alternate }
.far-hill { fill: light-dark(#b5d3ae, #27404f) }
.near-hill { fill: light-dark(#94c083, #1f3a3c) }

.timber { fill: var(--timber) }
.plaster { fill: light-dark(#fffaf0, #b3b0b4) }
.roof { fill: light-dark(#b5503c, #6e3a39) }
.door { fill: #1f5c46 }
.window { fill: light-dark(#8fb9cf, #ffd866) }
.leaves { fill: light-dark(#3f7d4b, #2c5a45) }
.stalk { stroke: light-dark(#3f7d4b, #4c8560); stroke-width: 1.5 }

.narrowboat { animation: bob 2.4s ease-in-out infinite alternate }
.hull { fill: #1c2b2a }
.cabin { fill: #c8372d }
.cabin-roof { fill: #1f6b4e }
.brass { fill: #f2c14e }
.crate { fill: #c99456; stroke: #7a5228 }
.porthole { fill: light-dark(#e6f4fa, #ffe9a3); stroke: #f2c14e; stroke-width: 1.6 }
.stripe, .tiller { fill: none; stroke: #f2c14e; stroke-width: 2; stroke-linecap: round }
.smoke { fill: #fff; opacity: 0; animation: puff 3s linear infinite }

@keyframes drift { to { translate: 70px 0 } }
@keyframes bob { from { rotate: -1deg } to { rotate: 1deg; translate: 0 1px } }
@keyframes puff { from { opacity: 0.8 } to { opacity: 0; translate: -14px -22px } }
