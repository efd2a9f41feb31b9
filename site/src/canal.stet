// A flight of locks: which gates a word opens, and how far that takes a barge.
import ./word { Level, Word }

// Where a barge can be: on the river, in one of the chambers 1 to 5, or on the summit.
pub type Place = Int where 0 <= it <= 6
pub const river: Place = 0
pub const summit: Place = 6

pub fn name_of(place: Place) -> Text {
  match place {
    0 => "the river"
    6 => "the summit"
    else => "chamber {place}"
  }
}

// A gate has the number of the place below it, so a barge at place n is waiting at gate n.
pub type Gate = Int where 0 <= it <= 5

// The river and the summit keep their levels, and the chambers begin at `first_word`.
pub data Canal { river_level: Level, first_word: Word, summit_level: Level, posted: Level }

pub fn Canal.level_at(self, word: Word, place: Place) -> Level {
  match place {
    0 => @river_level
    6 => @summit_level
    else => word.levels[place - 1]
  }
}

// How many alphabet steps apart the letters on the two sides of a gate are.
pub fn Canal.difference(self, word: Word, gate: Gate) -> Level {
  (@level_at(word, gate) - @level_at(word, gate + 1)).abs()
}

pub fn Canal.is_open(self, word: Word, gate: Gate) -> Bool {
  // This spells the whole flight out, so that it doesn't rely on `level_at` or `difference`.
  spec flight = [@river_level] + word.levels[..] + [@summit_level]
  claim result == (-@posted <= flight[gate + 1] - flight[gate] <= @posted)

  @difference(word, gate) <= @posted
}

// Where a barge stops if it sails from `from` with the chambers set to `word`.
pub fn Canal.reach(self, word: Word, from: Place) -> Place {
  claim result >= from
  claim every gate in from..result { @is_open(word, gate) }
  claim result == summit or not @is_open(word, result)

  for gate in from..summit {
    if not @is_open(word, gate) { return gate }
  }

  summit
}

// A barge never waits at an open gate, not even before the first move.
pub fn Canal.first_stop(self) -> Place { @reach(@first_word, river) }
