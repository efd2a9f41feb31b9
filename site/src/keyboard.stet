// The alphabet as a row of keys, each marked with what it would do as the next letter.
import icons { Icon }
import ./game
import ./sketch { NextLetter, next_letters }
import ./word { letter_of }

live letters = next_letters(game.voyage, game.draft, game.session.chart.listed)

// A press on a key puts the focus in the field, so that Enter plays the word. That may scroll the
// page, so it waits for the release, or the key could move from under the pointer.
pub view Keyboard() {
  <div
    class="keyboard"
    role="group"
    aria-label="Letters"
    on.mousedown={event.prevent_default()}
    on.mouseup={Window.focus("word")}
  >
    for letter in @letters { <Key letter={letter}/> }
    <button class="plain key erase" aria-label="Erase a letter" on.click={game.erase_letter()}>
      <Icon name={icons.delete}/>
    </button>
  </div>
}

// The keys aren't tab stops, since anyone with a Tab key has letters too.
view Key(letter: NextLetter) {
  name = letter_of(letter.level)

  <button
    class="plain key"
    class.opens={letter.moves_barge}
    class.unlisted={not letter.is_listed}
    tabindex="-1"
    aria-label={name}
    on.click={game.add_letter(name)}
  >
    <b>{name}</b>
    <small>
      if letter.water > 0 { "+{letter.water}" }
    </small>
  </button>
}

// Lets someone go on typing after they've pressed a button, or clicked away from the field.
pub fn take_stray_key(event: KeyEvent) {
  if game.is_moored or event.in_text_field or event.ctrl or event.meta or event.alt { return }
  if event.key == "Backspace" {
    game.erase_letter()
  } else if event.key == "Enter" and event.target_is_self {
    game.submit()
  } else if event.key.size == 1 and word.level_of(event.key[0]) is not none {
    game.add_letter(event.key)
  } else {
    return
  }

  event.prevent_default()
  Window.focus("word")
}
