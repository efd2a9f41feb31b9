// Words as water levels, and what it costs to change one word into another.

pub const chamber_count = 5

// A height of water, counted in alphabet steps: A is 0 and Z is 25.
pub type Level = Int where 0 <= it <= 25
pub type Water = Int where 0 <= it <= 125

// The level in each chamber, from the bottom of the flight to the top.
pub data Word { levels: [Level; 5] }

pub fn level_of(letter: u8) -> Level? {
  claim if letter is 'A'..='Z' { result == some(Int(letter) - 65) }
  claim if letter is 'a'..='z' { result == some(Int(letter) - 97) }
  claim if letter is not ('A'..='Z' | 'a'..='z') { result is none }

  match letter {
    'A'..='Z' => Int(letter - 'A')
    'a'..='z' => Int(letter - 'a')
    else => none
  }
}

pub fn letter_of(level: Level) -> Text { "{Char(u8(level) + 'A')}" }

// The levels of the letters in some text, in either case. Anything else in it is passed over.
pub fn levels_in(text: Str) -> List<Level> { text.bytes.filter_map(level_of) }

pub fn spell(levels: [Level]) -> Text { levels.map(letter_of).join("") }

pub fn Word.of(levels: [Level]) -> Word? {
  [a, b, c, d, e] = levels else return none
  Word { levels: [a, b, c, d, e] }
}

pub fn Word.parse(text: Str) -> Word? {
  if text.size != chamber_count { return none }
  Word.of(levels_in(text))
}

pub fn Word.text(self) -> Text { spell(@levels) }

// A voyage is saved as its words' texts.
pub proof fn reads_back(word: Word) { claim Word.parse(word.text()) == word }

// The water that one chamber draws. Lowering it draws none, and gives none back.
pub fn steps_raised(from: Level, to: Level) -> Level {
  claim result == if to > from { to - from } else { 0 }

  max(to - from, 0)
}

// This is written out so that the prover can see its five terms. With a loop, `no_word_beats` isn't
// proved, and surveying a canal is slower.
pub fn water_between(from: Word, to: Word) -> Water {
  steps_raised(from.levels[0], to.levels[0])
    + steps_raised(from.levels[1], to.levels[1])
    + steps_raised(from.levels[2], to.levels[2])
    + steps_raised(from.levels[3], to.levels[3])
    + steps_raised(from.levels[4], to.levels[4])
}

pub proof fn water_is_the_steps_raised(from: Word, to: Word) {
  claim water_between(from, to)
    == range_list(0, chamber_count).sum(i => max(to.levels[i] - from.levels[i], 0))
}

// Going by way of another word never saves water, so there's no trick of lowering and raising.
pub proof fn no_detour_saves_water(from: Word, by_way_of: Word, to: Word) {
  claim water_between(from, to) <= water_between(from, by_way_of) + water_between(by_way_of, to)
}
