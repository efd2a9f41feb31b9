// The parts of the picture that are only there to be looked at.
import ./geometry { floor, height, width }

pub view Landscape() {
  <linearGradient id="sky" x2="0" y2="1">
    <stop class="sky-top" offset="0"/>
    <stop class="sky-bottom" offset="0.7"/>
  </linearGradient>
  <rect width={width} height={height} fill="url(#sky)"/>
  <g class="stars">
    for i in 0..36 {
      <circle cx={i * 379 % width} cy={8 + i * i * 17 % 120} r="1.2"/>
    }
  </g>
  <circle class="halo" cx="770" cy="36" r="36"/>
  <circle class="sun" cx="770" cy="36" r="23"/>
  <Cloud x={230} y={46}/>
  <Cloud x={560} y={34}/>
  <Cloud x={880} y={62}/>
  <path class="far-hill" d="M0 230Q90 170 200 150T420 128T640 122T830 104T980 96V{floor}H0Z"/>
  <path class="near-hill" d="M0 300Q70 250 170 236T480 170T800 146T980 132V{floor}H0Z"/>
}

view Cloud(x: Int, y: Int) {
  <g transform="translate({x} {y})">
    <path
      class="cloud"
      d="M0 10a11 11 0 0 1 6-20a17 17 0 0 1 31-7a14 14 0 0 1 24 8a10 10 0 0 1 4 19Z"
    />
  </g>
}

// This stands on the far bank of the summit, with its doorstep at the origin.
pub view Cottage() {
  <g transform="translate(34 0)">
    <rect class="timber" x="38" y="-62" width="8" height="18"/>
    <rect class="plaster" y="-34" width="56" height="34"/>
    <path class="roof" d="M-5-32L10-55H46L61-32Z"/>
    <rect class="door" x="23" y="-21" width="11" height="21" rx="1"/>
    <rect class="window" x="6" y="-24" width="11" height="11"/>
    <rect class="window" x="40" y="-24" width="11" height="11"/>
  </g>
  <g transform="translate(118 0)">
    <rect class="timber" x="-2" y="-26" width="4" height="26"/>
    <circle class="leaves" cy="-40" r="17"/>
    <circle class="leaves" cx="-9" cy="-28" r="11"/>
    <circle class="leaves" cx="10" cy="-29" r="11"/>
  </g>
}

// These grow at the river's edge, with the water at the origin.
pub view Reeds() {
  for i in 0..5 {
    <g transform="translate({5 + i * 5} 0) rotate({i * 5 - 10})">
      <path class="stalk" d="M0 4V{-20 - i * 7 % 12}"/>
      <rect class="timber" x="-1.5" y={-28 - i * 7 % 12} width="3" height="9" rx="1.5"/>
    </g>
  }
}

// A narrowboat facing right, with the middle of its waterline at the origin.
pub view Narrowboat() {
  <g class="narrowboat">
    for i in 0..3 {
      <circle class="smoke" cx="-20" cy="-38" r="4" style.animation-delay="{-i}s"/>
    }
    <path class="tiller" d="M-49-9V-20H-42"/>
    <rect class="hull" x="-23" y="-36" width="6" height="12"/>
    <rect class="brass" x="-24" y="-33" width="8" height="2"/>
    <rect class="cabin" x="-38" y="-25" width="66" height="18" rx="2"/>
    <rect class="cabin-roof" x="-41" y="-28" width="72" height="5" rx="2"/>
    for i in 0..4 {
      <circle class="porthole" cx={-28 + i * 15} cy="-16" r="3.6"/>
    }
    <rect class="crate" x="31" y="-18" width="11" height="10" rx="1"/>
    <path class="hull" d="M-52-9H40Q48-9 55-14Q54 8 36 9H-42Q-52 7-52-9Z"/>
    <path class="stripe" d="M-51-5H41Q47-5 53-9"/>
  </g>
}
