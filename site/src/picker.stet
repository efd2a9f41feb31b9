// The dialog in which a canal is chosen.
import icons { Icon }
import locale
import time
import widgets/dialog
import ./atlas { Puzzle }
import ./canal { Canal, river, summit }
import ./game
import ./stars { StarRow }
import ./word { letter_of }

pub view Picker(on.close) {
  var today = locale.local_date(Clock.now())

  earned = atlas.tour.sum(puzzle => stars_of(puzzle))

  <dialog.Dialog class="picker" aria-label="Choose a canal" on.close={on.close()}>
    <div class="heading">
      <h2>"Choose a canal"</h2>
      <p class="tally">"{earned} of {3 * atlas.tour.size} stars"</p>
      <button class="ghost icon" aria-label="Close" on.click={on.close()}>
        <Icon name={icons.x}/>
      </button>
    </div>
    if @today is some(day) {
      <div class="today"><Choice puzzle={atlas.daily(day)} on.choose={on.close()}/></div>
    }
    <div class="canals">
      for puzzle in atlas.tour {
        <Choice puzzle={puzzle} on.choose={on.close()}/>
      }
    </div>
    if @today is some(day) { <EarlierDays today={day} on.choose={on.close()}/> }
  </dialog.Dialog>
}

view EarlierDays(today: time.Date, on.choose) {
  days = game.days_played_before(today)

  if days.is_empty() { return }

  <section class="earlier">
    <h3>"Earlier days"</h3>
    // Only the dozens near the screen are drawn. A dozen fills its rows, in one to four columns.
    for i, dozen in days.chunks(12) key i row_height 400 {
      <div class="canals">
        for day in dozen key day {
          <Choice puzzle={atlas.daily(day)} on.choose={on.choose()}/>
        }
      </div>
    }
  </section>
}

fn stars_of(puzzle: Puzzle) -> Int { game.bests.get(puzzle.id)?.stars else 0 }

view Choice(puzzle: Puzzle, on.choose) {
  canal = puzzle.canal

  <button
    class="plain choice"
    aria-label={puzzle.title}
    aria-current={if puzzle.id == game.puzzle.id { "true" } else { "false" }}
    on.click={
      game.open(puzzle)
      on.choose()
    }
  >
    <Profile canal={canal}/>
    <b>{puzzle.title}</b>
    <small class="terms">
      "{letter_of(canal.river_level)} up to {letter_of(canal.summit_level)}, gates ≤{canal.posted}"
    </small>
    <span class="score">
      <StarRow count={stars_of(puzzle)}/>
      if game.bests.get(puzzle.id) is some(best) { <small class="best">"best {best.spent}"</small> }
    </span>
  </button>
}

// The levels that a canal begins with.
view Profile(canal: Canal) {
  <svg viewBox="0 0 140 30" aria-hidden="true">
    for place in river..=summit {
      <rect x={place * 20} y={27 - canal.level_at(canal.first_word, place)} width="19" height="30"/>
    }
  </svg>
}
