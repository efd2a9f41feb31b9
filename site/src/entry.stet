// Where the next word is spelled, with a tile under each chamber.
import ./advice { Advice }
import ./game
import ./word { Word, chamber_count, letter_of, spell }

live remark = current_remark()

fn current_remark() -> Advice {
  if Word.of(game.draft) is some(typed) {
    return advice.on_word(game.attempt, typed, game.chart.listed)
  }

  if game.was_refused {
    return Advice { tone: :bad, text: "A word needs five letters." }
  }

  advice.on_position(game.attempt)
}

pub view Entry() {
  <form class="entry" on.submit={game.submit()}>
    <div class="tiles" class.refused={game.was_refused}>
      for slot in 0..chamber_count { <Tile slot={slot}/> }
      <Field/>
    </div>
    <button class="primary go">"Set levels"</button>
  </form>
  <p class="remark {@remark.tone.name}" role="status">{@remark.text}</p>
}

view Tile(slot: Int) {
  <div class="tile" class.next={slot == game.draft.size} aria-hidden="true">
    if game.draft.get(slot) is some(level) { <b>{letter_of(level)}</b> }
  </div>
}

// The real field lies unseen over the tiles. Its caret can't be seen either, so it stays at the
// end.
view Field() {
  <input
    id="word"
    aria-label="Next word"
    autofocus
    autocomplete="off"
    spellcheck="false"
    value={spell(game.draft)}
    on.input={game.set_draft(value)}
    on.keydown={if event.key is "ArrowLeft" | "ArrowUp" | "Home" { event.prevent_default() }}
    on.keydown.escape={game.set_draft("")}
  />
}
