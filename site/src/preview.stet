// The pencil marks on the picture, which show what the letters typed so far would do.
import ./canal { Canal, Place }
import ./geometry { column, left_of, middle_of, surface_y }
import ./scenery { Narrowboat }
import ./sketch { Sketch }
import ./word { Level, Word }

pub view Preview(canal: Canal, word: Word, barge: Place, sketch: Sketch) {
  <pattern
    id="hatch"
    width="8"
    height="8"
    patternUnits="userSpaceOnUse"
    patternTransform="rotate(45)"
  >
    <rect class="hatch" width="4" height="8"/>
  </pattern>
  for slot in 0..sketch.typed_count {
    <Change chamber={slot + 1} from={word.levels[slot]} to={sketch.word.levels[slot]}/>
  }
  if sketch.barge > barge {
    y = surface_y(canal.level_at(sketch.word, sketch.barge))
    <g class="ghost-barge" transform="translate({middle_of(sketch.barge)} {y})"><Narrowboat/></g>
  }
}

view Change(chamber: Place, from: Level, to: Level) {
  x = left_of(chamber) + 8

  <rect
    class={if to > from { "raised" } else { "lowered" }}
    x={x}
    y={surface_y(max(from, to))}
    width={column - 16}
    height={(to - from).abs() * geometry.step}
  />
  <path class="new-level" d="M{x} {surface_y(to)}h{column - 16}"/>
}
