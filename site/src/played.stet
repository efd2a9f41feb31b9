// The logbook's list of the words that have been played, with their wastes and their buttons.
import ./game
import ./row { RowParts }

pub view PlayedWords() {
  voyage = game.voyage

  <ol class="route">
    for row, move in voyage.moves key row {
      <li>
        <RowParts voyage={voyage} row={row}/>
        if game.shows_reckoning { <Waste water={game.wastes[row]}/> }
        if voyage.got_nowhere(row) {
          // A drop brings the next word up to this row. The key gives it a new button, so that the
          // page ignores the rest of a double click. That mustn't move the focus here either.
          <button
            key={voyage.moves.size}
            class="ghost drop"
            title="Take out {move.word.text()}, and go on with the other words"
            on.mousedown={if event.click_count > 1 { event.prevent_default() }}
            on.click={game.drop_word(row)}
          >
            "Drop"
          </button>
        }
        <button
          class="back"
          title="Take back {move.word.text()} and every later word"
          on.click={game.go_back(row)}
        >
          "Go back"
        </button>
      </li>
    }
  </ol>
}

view Waste(water: Int) {
  <span class="waste" class.thrifty={water == 0}>
    if water == 0 { "no waste" } else { "wastes {water}" }
  </span>
}
