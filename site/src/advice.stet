// What the page says about the position, and about the word that's being typed.
import ./canal { name_of }
import ./chart { Chart }
import ./pilot { would_strand }
import ./voyage { Refusal, Voyage }
import ./word { Level, Word, letter_of, spell }

pub type Tone = plain | good | bad
pub data Advice { tone: Tone, text: Text }

pub fn on_position(voyage: Voyage) -> Advice {
  if voyage.has_arrived() {
    return Advice { tone: :good, text: "The last gate is open." }
  }

  Advice { tone: :plain, text: "To open the next gate, spell a word {condition(voyage)}." }
}

pub fn on_stranding(voyage: Voyage) -> Advice {
  text = "Stranded! No route reaches the summit on the {voyage.water_left()} that's left. Undo a word, or restart."
  Advice { tone: :bad, text }
}

pub fn on_starting_over() -> Advice {
  Advice { tone: :plain, text: "Back at the start. Undo brings back your whole voyage." }
}

pub fn on_short_word() -> Advice { Advice { tone: :bad, text: "A word needs five letters." } }

pub fn on_hint(start: [Level]) -> Advice {
  Advice {
    tone: :plain,
    text: "The lock-keeper would start with {spell(start)}. Ask again for another letter.",
  }
}

fn condition(voyage: Voyage) -> Text {
  canal = voyage.canal
  match voyage.barge() {
    0 => "that starts with a letter {near(canal.river_level, canal.posted)}"
    5 => "that ends with a letter {near(canal.summit_level, canal.posted)}"
    gate => "whose {ordinal(gate)} and {ordinal(gate + 1)} letters are at most {canal.posted} apart"
  }
}

fn near(level: Level, posted: Level) -> Text {
  "from {letter_of(max(level - posted, 0))} to {letter_of(min(level + posted, 25))}"
}

table ordinal(chamber: Int) -> Str {
  1    => "1st"
  2    => "2nd"
  3    => "3rd"
  4    => "4th"
  else => "5th"
}

pub fn on_word(chart: Chart, voyage: Voyage, word: Word) -> Advice {
  // A word that strands the barge is never good news.
  claim if would_strand(chart, voyage, word) { result.tone == :bad }

  if voyage.refusal(word, chart.listed) is some(reason) {
    return Advice { tone: :bad, text: explain(reason, voyage, word) }
  }

  move = voyage.preview(word)
  cost = if move.water == 0 { "draws no water" } else { "draws {move.water}" }
  if would_strand(chart, voyage, word) {
    return Advice { tone: :bad, text: "{word.text()} {cost}, and leaves the barge stranded." }
  }

  if move.barge == voyage.barge() {
    return Advice { tone: :bad, text: "{word.text()} {cost}, and the barge's gate stays shut." }
  }

  Advice {
    tone: :good,
    text: "{word.text()} {cost}, and takes the barge to {name_of(move.barge)}.",
  }
}

fn explain(reason: Refusal, voyage: Voyage, word: Word) -> Text {
  match reason {
    :arrived => "The barge has arrived."
    :unlisted => "{word.text()} isn't in the word list."
    :unchanged => "The chambers are already at {word.text()}."
    :too_thirsty => "{word.text()} needs {voyage.preview(word).water}, and the reservoir has only {voyage.water_left()}."
  }
}
