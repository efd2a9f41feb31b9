// Where the next word is spelled, with a tile under each chamber.
import ./advice { Advice }
import ./canal { Gate, summit }
import ./game
import ./word { Word, chamber_count, letter_of, spell, steps_raised }

live remark = current_remark()

fn current_remark() -> Advice {
  if Word.of(game.draft) is some(typed) {
    return advice.on_word(game.session.chart, game.voyage, typed)
  }

  match game.draft_event {
    :refused => advice.on_short_word()
    :hinted => advice.on_hint(game.draft)
    :typed if game.is_stranded => advice.on_stranding(game.voyage)
    :typed if game.can_bring_back and game.draft.is_empty() => advice.on_starting_over()
    :typed => advice.on_position(game.voyage)
  }
}

pub view Entry() {
  <form class="entry" on.submit={game.submit()}>
    <p class="cost" class.over={game.outlook.water > game.voyage.water_left()}>
      "Draws " <b>"{game.outlook.water}"</b>
    </p>
    <div class="tiles" class.refused={game.draft_event == :refused}>
      for slot in 0..chamber_count { <Tile slot={slot}/> }
      for gate in 0..summit {
        if game.outlook.settles(gate) { <Gap gate={gate}/> }
      }
      <Field/>
    </div>
    <button class="primary go" aria-label="Set levels">
      <span class="long">"Set levels"</span>
      <span class="short">"Go"</span>
    </button>
  </form>
  <p class="remark {@remark.tone.name}" role="status">{@remark.text}</p>
}

view Tile(slot: Int) {
  <div class="tile" class.next={slot == game.draft.size} aria-hidden="true">
    if game.draft.get(slot) is some(level) {
      raised = steps_raised(game.voyage.word().levels[slot], level)
      <b>{letter_of(level)}</b>
      <small class.free={raised == 0}>
        if raised == 0 { "free" } else { "+{raised}" }
      </small>
    }
  </div>
}

// The difference that the draft would leave at a gate.
view Gap(gate: Gate) {
  canal = game.voyage.canal

  <span
    class="gap"
    class.open={canal.is_open(game.outlook.word, gate)}
    class.passed={gate < game.voyage.barge()}
    style.left="{gate * 20}%"
    aria-hidden="true"
  >
    "{canal.difference(game.outlook.word, gate)}"
  </span>
}

// The real field lies unseen over the tiles. Its caret can't be seen either, so it stays at the
// end. A browser would put it where the field is pressed, and select everything on a Tab.
view Field() {
  <input
    id="word"
    aria-label="Next word"
    autofocus
    autocomplete="off"
    inputmode="none"
    spellcheck="false"
    value={spell(game.draft)}
    on.input={game.set_draft(value)}
    on.focus={Window.place_caret("word", spell(game.draft))}
    on.mousedown.prevent={Window.focus("word")}
    on.keydown={if event.key is "ArrowLeft" | "ArrowUp" | "Home" { event.prevent_default() }}
    on.keydown.escape={game.set_draft("")}
  />
}
