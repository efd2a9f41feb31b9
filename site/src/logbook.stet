// The panels beside the locks: what this canal asks for, and how the voyage is going.
import browser
import icons { Icon }
import ./game
import ./played { PlayedWords }
import ./rating { water_limit }
import ./stars { StarRow }

pub view Briefing() {
  posted = game.voyage.canal.posted

  <section class="briefing">
    <h2>{game.puzzle.title}</h2>
    <p class="posted">
      <b class="sign" aria-hidden="true">"≤{posted}"</b>
      <span>"A gate opens when the letters beside it are at most {posted} apart."</span>
    </p>
  </section>
}

pub view Logbook() {
  is_fresh = game.voyage.moves.is_empty()
  counted = if game.shows_reckoning { game.forecast } else { game.voyage.spent() }

  <section class="logbook" aria-label="Logbook">
    <dl class="figures">
      <div><dt>"Spent"</dt><dd>"{game.voyage.spent()}"</dd></div>
      <div><dt>"Left"</dt><dd>"{game.voyage.water_left()}"</dd></div>
      <div><dt>"Par"</dt><dd>"{game.par}"</dd></div>
      if game.shows_reckoning { <div><dt>"Forecast"</dt><dd>"{game.forecast}"</dd></div> }
    </dl>
    <ul class="targets" aria-label="Water to spend for stars">
      for stars in reverse 1..=3 {
        limit = water_limit(stars, game.par, game.puzzle.spare)
        <li class.missed={counted > limit}><StarRow count={stars}/>"up to {limit}"</li>
      }
    </ul>
    <div class="heading"><h3>"Logbook"</h3><ReckoningSwitch/></div>
    if is_fresh {
      <div class="words">
        if game.can_bring_back {
          <p class="offer">"Until you play a word, Undo brings back the voyage that you had."</p>
        }
        <Orders/>
      </div>
    } else {
      // The player can scroll back, and any change to the voyage returns to the newest word.
      <div class="words" follow={game.change_count}><PlayedWords/></div>
    }
    <div class="actions">
      <button disabled={not game.can_hint} on.click={game.take_hint()}>
        <Icon name={icons.lightbulb}/>"Hint"
      </button>
      <button
        disabled={is_fresh and not game.can_bring_back}
        class.primary={game.is_stranded or game.can_bring_back}
        on.click={game.undo()}
      >
        <Icon name={icons.undo_2}/>"Undo"
      </button>
      <button disabled={is_fresh} on.click={game.start_over()}>
        <Icon name={icons.rotate_ccw}/>"Restart"
      </button>
    </div>
  </section>
}

view ReckoningSwitch() {
  <label class="switch">
    "Reckoning"
    <input
      type="checkbox"
      role="switch"
      checked={game.archive.wants_reckoning}
      on.change={
        game.archive.switch_reckoning(checked)
        return_to_word()
      }
    />
  </label>
}

// On a phone, `Window.focus` would scroll up to the word, and away from what was just asked for.
fn return_to_word() {
  if document.get_element_by_id("word") is some(field) { field.focus(prevent_scroll: true) }
}

view Orders() {
  <h3>"Lift the barge to the summit"</h3>
  <ul class="orders">
    <li>
      "Spell a five-letter word to set the water in the chambers. A is lowest, and Z is highest."
    </li>
    <li>
      "Each step that you raise a letter draws 1 from the reservoir. Lowering is free, but gives nothing back."
    </li>
    <li>"Take as many words as you need. Par is the least water that any route uses."</li>
  </ul>
}
