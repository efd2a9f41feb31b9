// A voyage's words as a list, with the letters that were raised picked out.
import ./canal { name_of }
import ./voyage { Move, Voyage, state_after }
import ./word { letter_of }

pub view Route(voyage: Voyage) {
  <ol class="route">
    for i, move in voyage.moves key i {
      <Row before={state_after(voyage.canal, voyage.moves, i)} move={move}/>
    }
  </ol>
}

view Row(before: Move, move: Move) {
  <li>
    <span class="letters">
      for slot, level in move.word.levels key slot {
        <b class.up={level > before.word.levels[slot]}>{letter_of(level)}</b>
      }
    </span>
    <span class="stop">
      if move.barge > before.barge { "to {name_of(move.barge)}" } else { "gate shut" }
    </span>
    <span class="drawn">"{move.water}"</span>
  </li>
}
