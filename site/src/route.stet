// A voyage's words as a list, with the letters that were raised picked out.
import ./canal { name_of }
import ./voyage { Move, Voyage, state_after }
import ./word { letter_of }

// `wastes` has one for each word, or is empty if they aren't to be shown.
pub view Route(
  voyage: Voyage,
  wastes: [Int] = [],
  is_editable: Bool = false,
  on.drop_word: Size,
  on.go_back: Size,
) {
  <ol class="route" class.two-line={is_editable}>
    for i, move in voyage.moves key i {
      <Row before={state_after(voyage.canal, voyage.moves, i)} move={move}>
        if wastes.get(i) is some(waste) {
          <span class="waste" class.thrifty={waste == 0}>
            if waste == 0 { "no waste" } else { "wastes {waste}" }
          </span>
        }
        if is_editable and voyage.got_nowhere(i) {
          // A drop brings the next word up to this row. The key gives it a new button, so that the
          // page ignores the rest of a double click. That mustn't move the focus here either.
          <button
            key={voyage.moves.size}
            class="ghost drop"
            title="Take out {move.word.text()}, and go on with the other words"
            on.mousedown={if event.click_count > 1 { event.prevent_default() }}
            on.click={on.drop_word(i)}
          >
            "Drop"
          </button>
        }
        if is_editable {
          <button
            class="back"
            title="Take back {move.word.text()} and every later word"
            on.click={on.go_back(i)}
          >
            "Go back"
          </button>
        }
      </Row>
    }
  </ol>
}

view Row(before: Move, move: Move, children: view()) {
  <li>
    <span class="letters">
      for slot, level in move.word.levels key slot {
        <b class.up={level > before.word.levels[slot]}>{letter_of(level)}</b>
      }
    </span>
    <span class="stop">
      if move.barge > before.barge { "to {name_of(move.barge)}" } else { "gate shut" }
    </span>
    <span class="drawn">"{move.water}"</span>
    children()
  </li>
}
