// What any list of a voyage's words says about one of them. The list lays these parts out.
import ./canal { name_of }
import ./voyage { Voyage, state_after }
import ./word { Word, letter_of }

pub view RowParts(voyage: Voyage, row: Size) {
  move = voyage.moves[row]

  <Letters word={move.word} before={state_after(voyage.canal, voyage.moves, row).word}/>
  <span class="stop">
    if voyage.got_nowhere(row) { "gate shut" } else { "to {name_of(move.barge)}" }
  </span>
  <span class="drawn">"{move.water}"</span>
}

// The letters that were raised are picked out.
view Letters(word: Word, before: Word) {
  <span class="letters">
    for slot, level in word.levels key slot {
      <b class.up={level > before.levels[slot]}>{letter_of(level)}</b>
    }
  </span>
}
