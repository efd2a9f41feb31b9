// Things that appear in the picture for a moment.
import ./geometry { middle_of, pipe_y, surface_y }
import ./voyage { Voyage, state_after }
import ./word { steps_raised }

// A stream from the pipe into each chamber that the last word raised.
pub view Pouring(voyage: Voyage) {
  move = voyage.moves.last() else return
  before = state_after(voyage.canal, voyage.moves, voyage.moves.size - 1)

  for slot, level in move.word.levels key slot {
    from = before.word.levels[slot]
    if level > from {
      <g class="pouring" transform="translate({middle_of(slot + 1)} 0)">
        <path d="M0 {pipe_y + 18}V{surface_y(from)}"/>
        <text x="28" y={pipe_y + 34}>"+{steps_raised(from, level)}"</text>
      </g>
    }
  }
}

pub view Confetti() {
  for i in 0..48 {
    <rect
      class="confetti color-{i % 4}"
      x={i * 211 % geometry.width}
      y="-16"
      width="11"
      height="7"
      style.animation-delay="{i * 37 % 24 * 50}ms"
    />
  }
}
