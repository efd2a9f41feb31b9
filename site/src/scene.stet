// The picture of the flight: its water, its gates and the barge.
import ./canal { Canal, Gate, Place, name_of, river, summit }
import ./geometry { column, floor, gate_x, left_of, middle_of, surface_y, wall_top }
import ./reservoir { WaterTower }
import ./scenery
import ./word { Level, Word, letter_of }

// The children are drawn over the water, and behind the gates.
pub view Scene(
  canal: Canal,
  word: Word,
  barge: Place,
  water_left: Int,
  reservoir: Int,
  children: view(),
) {
  <svg
    class="scene"
    viewBox="0 0 {geometry.width} {geometry.height}"
    role="img"
    aria-label="The chambers are set to {word.text()}, and the barge is at {name_of(barge)}."
  >
    <scenery.Landscape/>
    <WaterTower water_left={water_left} reservoir={reservoir}/>
    <Banks canal={canal}/>
    <Walls/>
    for gate in 0..summit {
      <OpenLeaf gate={gate} is_open={canal.is_open(word, gate)}/>
    }
    for place in 1..summit { <Gauge x={left_of(place) + 10}/> }
    <Barge place={barge} level={canal.level_at(word, barge)}/>
    for place in river..=summit {
      <Pool place={place} level={canal.level_at(word, place)}/>
    }
    for gate in 0..summit {
      if canal.is_open(word, gate) {
        <Spill
          key={word.text()}
          gate={gate}
          below={canal.level_at(word, gate)}
          above={canal.level_at(word, gate + 1)}
        />
      }
    }
    <Beds canal={canal}/>
    children()
    <Foundation canal={canal} word={word}/>
    for gate in 0..summit {
      <LockGate
        gate={gate}
        difference={canal.difference(word, gate)}
        is_open={canal.is_open(word, gate)}
      />
    }
  </svg>
}

view Banks(canal: Canal) {
  <g transform="translate({left_of(river)} {surface_y(canal.river_level)})">
    <rect class="bank" y="-10" width={column} height={floor}/>
    <scenery.Reeds/>
  </g>
  <g transform="translate({left_of(summit)} {surface_y(canal.summit_level) - 12})">
    <rect class="bank" width={column} height={floor}/>
    <scenery.Cottage/>
  </g>
}

view Walls() {
  <pattern id="bricks" width="28" height={2 * geometry.step} patternUnits="userSpaceOnUse">
    <rect class="brick" width="28" height="20"/>
    <path class="mortar" d="M0 0H28M0 10H28M0 20H28M7 0V10M21 10V20"/>
  </pattern>
  <rect x={column} y={wall_top} width={5 * column} height={floor - wall_top} fill="url(#bricks)"/>
  <rect class="stone" x={column - 8} y={wall_top - 6} width={5 * column + 16} height="8" rx="2"/>
}

// The letters are staggered, since they're taller than a step.
view Gauge(x: Int) {
  <g class="gauge" transform="translate({x} 0)">
    <rect y={wall_top + 5} width="26" height={surface_y(0) - wall_top + 4} rx="2"/>
    for level in 0..=25 {
      <text x={7 + level % 2 * 12} y={surface_y(level)}>{letter_of(level)}</text>
    }
  </g>
}

view Barge(place: Place, level: Level) {
  <g class="barge" style.translate="{middle_of(place)}px 0">
    <g class="afloat" style.translate="0 {surface_y(level)}px"><scenery.Narrowboat/></g>
  </g>
}

// The inner <svg> clips the water to its own column.
view Pool(place: Place, level: Level) {
  <svg x={left_of(place)} width={column} height={floor}>
    <g class="pool" style.translate="0 {surface_y(level)}px">
      <path class="water" d="M0 0q7-3 14 0{"t14 0".repeat(11)}V{floor}H0Z"/>
    </g>
  </svg>
}

// An open gate may still have a few steps between its sides, and the water slides down them.
view Spill(gate: Gate, below: Level, above: Level) {
  drop = (above - below).abs() * geometry.step
  run = if above > below { -drop * 2 / 3 } else { drop * 2 / 3 }

  <g class="spill" transform="translate({gate_x(gate)} {surface_y(max(below, above))})">
    <path class="slide" d="M0 0C{run / 2} 0 {run / 2} {drop} {run} {drop}H0Z"/>
    <path class="foam" d="M0 0C{run / 2} 0 {run / 2} {drop} {run} {drop}"/>
  </g>
}

// The ground under the river and the summit, which falls away toward the locks.
view Beds(canal: Canal) {
  river_bed = min(surface_y(canal.river_level) + 50, floor)
  summit_bed = min(surface_y(canal.summit_level) + 50, floor)

  <path class="bed" d="M0 {river_bed}C90 {river_bed} 70 {floor} {column} {floor}H0Z"/>
  <g transform="translate({left_of(summit)} 0)">
    <path
      class="bed"
      d="M0 {floor}C50 {floor - 20} 10 {summit_bed} {column} {summit_bed}V{floor}Z"
    />
  </g>
}

view Foundation(canal: Canal, word: Word) {
  <rect class="foundation" y={floor} width={geometry.width} height={geometry.height}/>
  for place in river..=summit {
    <text class="place" x={middle_of(place)} y={floor + 45}>
      {name_of(place).replace("the ", "")}
    </text>
    <text
      class="level"
      class.fixed={place == river or place == summit}
      x={middle_of(place)}
      y={floor + 20}
    >
      {letter_of(canal.level_at(word, place))}
    </text>
  }
}

// Seen from the side, a gate that has swung open lies flat against the far wall.
view OpenLeaf(gate: Gate, is_open: Bool) {
  <g transform="translate({gate_x(gate)} {wall_top})">
    <g class="leaf" class.open={is_open} class.inward={gate == river}>
      <rect x="-30" y="4" width="30" height={floor - wall_top}/>
      <path d="M-10 4V{floor}M-20 4V{floor}M-30 40H0L-30 140H0L-30 240H0"/>
    </g>
  </g>
}

view LockGate(gate: Gate, difference: Level, is_open: Bool) {
  <g class="gate" class.open={is_open} transform="translate({gate_x(gate)} {wall_top})">
    <g class="shut">
      <rect x="-7" width="14" height={floor - wall_top}/>
      <path d="M-7 40H7M-7 140H7M-7 240H7"/>
    </g>
    <rect class="post" x="-3" y="-22" width="6" height="22"/>
    <g class="signal">
      <circle r="16"/>
      <text>"{difference}"</text>
    </g>
  </g>
}
