// What's shown in place of the keys once the barge is on the summit.
import widgets/toasts
import ./game
import ./pilot
import ./reckoning
import ./route { Route }
import ./stars { StarRow }

pub view Arrival() {
  // The cheapest route would spoil another try, so it's only shown to those who ask.
  var shows_cheapest = false

  spent = game.voyage.spent()
  worst = reckoning.worst_row(game.wastes)

  <div class="arrival">
    <div class="verdict" role="status">
      <div class="award"><StarRow count={game.stars}/></div>
      <h2>
        if spent == game.par { "A perfect passage!" } else { "You reached the summit!" }
      </h2>
      <p>{summary(game.voyage.moves.size, spent, game.par)}</p>
      if worst is some(row) {
        <p class="worst">"{word_in(row)} wasted the most: {game.wastes[row]}."</p>
      }
    </div>
    if @shows_cheapest {
      <div class="cheapest">
        <h3>"A cheapest route"</h3>
        <Route voyage={pilot.cheapest_voyage(game.session.chart)}/>
      </div>
    }
    <div class="choices">
      if game.puzzle.next() is some(next) {
        <button class="primary" autofocus on.click={game.open(next)}>"Next canal"</button>
      }
      if worst is some(row) {
        <button on.click={game.go_back(row)}>"Retry from {word_in(row)}"</button>
      }
      if not @shows_cheapest {
        <button on.click={@shows_cheapest = true}>"Show a cheapest route"</button>
      }
      <button on.click={game.start_over()}>"Try again"</button>
      <button on.click={await copy_result()}>"Copy result"</button>
    </div>
  </div>
}

fn word_in(row: Size) -> Text { game.voyage.moves[row].word.text() }

fn summary(word_count: Int, spent: Int, par: Int) -> Text {
  effort = "{word_count.with_noun("word", "words")} and {spent.with_noun("step", "steps")} of water"
  if spent == par { "{effort}. No route uses less." } else { "{effort}, {spent - par} over par." }
}

// This leaves the words out, so that it spoils nothing for whoever it's sent to.
fn copy_result() {
  stars = "★".repeat(game.stars) + "☆".repeat(3 - game.stars)
  score = summary(game.voyage.moves.size, game.voyage.spent(), game.par)
  wastes = "Waste by word: {game.wastes.map(waste => "{waste}").join(", ")}"
  if await Clipboard.write("Alphabet Canal Locks: {game.puzzle.title} {stars}\n{score}\n{wastes}") {
    toasts.show("Copied.", kind: :success)
  } else {
    toasts.show("This browser wouldn't copy it.", kind: :error)
  }
}
