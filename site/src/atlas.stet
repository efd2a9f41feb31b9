// The canals that can be played.
import time
import ./canal { Canal, river }
import ./chart { Chart }
import ./lexicon
import ./rota { Rota }
import ./voyage { Voyage, top_chamber_is_paid_for }
import ./word { Level, level_of }

// `spare` is how much more the reservoir holds than the cheapest route needs.
pub data Puzzle { key id: Text, title: Text, canal: Canal, spare: u8 }

// As the tour goes on, the gates get stricter and the spare water gets scarcer.
table Stage    | title: Str        | river: u8 | word: Str | summit: u8 | posted: Level | spare: u8 {
  first_lift   | "First Lift"      | 'J'       | "canal"   | 'R'        | 6             | 40
  reed_beds    | "The Reed Beds"   | 'C'       | "reeds"   | 'X'        | 5             | 36
  otter_holt   | "Otter Holt"      | 'G'       | "otter"   | 'Y'        | 5             | 32
  coal_wharf   | "Coal Wharf"      | 'J'       | "wharf"   | 'T'        | 5             | 32
  swan_reach   | "Swan Reach"      | 'H'       | "swans"   | 'X'        | 4             | 28
  brook_end    | "Brook End"       | 'K'       | "brook"   | 'V'        | 4             | 28
  cider_press  | "The Cider Press" | 'K'       | "cider"   | 'T'        | 3             | 24
  sheep_wash   | "Sheepwash"       | 'L'       | "sheep"   | 'V'        | 3             | 24
  three_mills  | "Three Mills"     | 'P'       | "mills"   | 'Y'        | 2             | 20
  heron_stairs | "Heron Stairs"    | 'O'       | "heron"   | 'V'        | 2             | 20
  slate_quarry | "Slate Quarry"    | 'N'       | "slate"   | 'V'        | 1             | 16
  high_peaks   | "High Peaks"      | 'D'       | "peaks"   | 'W'        | 1             | 12
}

pub const tour: List<Puzzle> = Stage.all.map(puzzle_at)

fn puzzle_at(stage: Stage) -> Puzzle {
  canal = Canal {
    river_level: level_of(stage.river) else panic("not a letter"),
    first_word: lexicon.known(stage.word),
    summit_level: level_of(stage.summit) else panic("not a letter"),
    posted: stage.posted,
  }

  Puzzle { id: stage.name, title: stage.title, canal, spare: stage.spare }
}

// A day's id is its date.
pub fn find(id: Str) -> Puzzle? {
  // Saves go by the id, so another puzzle would resume, and overwrite, the wrong voyage.
  claim if result is some(puzzle) { puzzle.id == id }

  if time.Date.parse(id) is some(day) { return daily(day) }
  tour.first_where(puzzle => puzzle.id == id)
}

// This is dealt when the page is built, so a far date takes no longer than a near one.
const daily_rota = Rota.deal()

// Everyone gets the same canal on the same date.
pub fn daily(day: time.Date) -> Puzzle {
  claim result.id == "{day}" and result.spare == 24 and result.canal.posted >= 1
  claim result.canal.first_stop() == river and result.canal.river_level < result.canal.summit_level
  claim result.canal.first_word.levels[4] + 8 <= result.canal.summit_level - result.canal.posted

  Puzzle { id: "{day}", title: "Daily, {day}", canal: daily_rota.canal_on(day), spare: 24 }
}

// No day's canal can be sailed on next to no water.
pub proof fn daily_needs_a_lift(day: time.Date, voyage: Voyage) {
  claim if daily(day) returns puzzle and voyage.canal == puzzle.canal and voyage.has_arrived() {
    voyage.spent() >= 8
  }

  top_chamber_is_paid_for(voyage, voyage.moves.size)
}

// Someone who plays daily isn't set a canal that they've had in the last year.
pub proof fn daily_is_new(day: time.Date, earlier: time.Date) {
  require day.day_number() >= time.Date { year: 2027, month: 2, day: 1 }.day_number()
  require 1 <= day.day_number() - earlier.day_number() <= 365
  claim if daily(day) returns puzzle and daily(earlier) returns had { puzzle.canal != had.canal }
}

// The canal that follows this one on the tour, if there is one.
pub fn Puzzle.next(self) -> Puzzle? {
  tour.get((try tour.find_where(puzzle => puzzle.id == @id)) + 1)
}

pub fn Puzzle.chart(self) -> Chart {
  claim result.canal == @canal and result.listed == lexicon.words

  Chart.survey(@canal, lexicon.words) else panic("this canal has a gate that no word opens")
}
