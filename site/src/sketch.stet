// What the first few letters of a word would do, so that it can be shown as they're typed.
import ./canal { Gate, Place, summit }
import ./voyage { Voyage }
import ./word { Level, Water, Word, chamber_count, water_between }

pub type Draft = List<Level> where it.size <= 5

// In `word`, the chambers that haven't been typed yet are left as they are.
pub data Sketch { typed_count: Size, word: Word, water: Water, barge: Place }

pub fn Sketch.of(voyage: Voyage, draft: Draft) -> Sketch {
  claim result.typed_count == draft.size and result.barge >= voyage.barge()
  claim every slot in 0..chamber_count {
    result.word.levels[slot] == (draft.get(slot) else voyage.word().levels[slot])
  }

  claim result.water == water_between(voyage.word(), result.word)

  // The barge is shown as far on as the typed letters decide, so the preview isn't timid either.
  claim every gate in voyage.barge()..result.barge {
    is_decided(gate, draft.size) and voyage.canal.is_open(result.word, gate)
  }

  claim result.barge == summit
    or not is_decided(result.barge, draft.size)
    or not voyage.canal.is_open(result.word, result.barge)

  var word = voyage.word()
  for slot, level in draft { word.levels[slot] = level }
  move = voyage.preview(word)
  barge = min(move.barge, max(settled_gate_count(draft.size), voyage.barge()))
  Sketch { typed_count: draft.size, word, water: move.water, barge }
}

// Whether the letters on both sides of a gate are known, once this many have been typed.
spec fn is_decided(gate: Int, typed_count: Int) -> Bool { min(gate + 1, 5) <= typed_count }

// Each letter settles the gate below its chamber, and the last one settles the top gate too.
fn settled_gate_count(typed_count: Size) -> Place {
  if typed_count >= chamber_count { summit } else { typed_count }
}

pub fn Sketch.settles(self, gate: Gate) -> Bool {
  claim result == is_decided(gate, @typed_count)

  gate < settled_gate_count(@typed_count)
}

// However a draft is finished, it costs no less than its sketch, and takes the barge no less far.
// Once it's a whole word, the sketch is exact.
pub proof fn sketch_is_honest(voyage: Voyage, draft: Draft, word: Word) {
  require every slot in 0..draft.size { word.levels[slot] == draft[slot] }

  spec sketch = Sketch.of(voyage, draft)
  spec move = voyage.preview(word)
  claim sketch.water <= move.water and voyage.barge() <= sketch.barge <= move.barge
  claim if draft.size == chamber_count { sketch.water == move.water and sketch.barge == move.barge }
}

// What one more letter would do. `is_listed` says whether any listed word goes on that way.
pub data NextLetter { key level: Level, water: Int, moves_barge: Bool, is_listed: Bool }

const idle_letters: List<NextLetter> =
  List.filled_by(26, level => NextLetter { level, water: 0, moves_barge: false, is_listed: false })

// The marks on the keys from A to Z.
pub fn next_letters(voyage: Voyage, draft: Draft, listed: [Word]) -> List<NextLetter> {
  spec slot = draft.size
  claim result.size == 26 and every level in 0..26 { result[level].level == level }
  claim if slot == chamber_count {
    every key in result { key.water == 0 and not key.moves_barge and not key.is_listed }
  }

  claim if slot < chamber_count {
    every key in result { key.water == max(key.level - voyage.word().levels[slot], 0) }
  }

  claim if slot < chamber_count {
    every key in result { key.moves_barge == lets_through(voyage, draft, key.level) }
  }

  claim if slot < chamber_count {
    every key in result { key.is_listed == leads_to_a_word(draft, key.level, listed) }
  }

  if draft.size == chamber_count { return idle_letters }
  var is_listed = [false; 26]
  for at, word in listed {
    invariant every level in 0..26 {
      is_listed[level] == leads_to_a_word(draft, level, listed[..at])
    }

    if word.levels[..draft.size] == draft[..] { is_listed[word.levels[draft.size]] = true }
  }

  before = Sketch.of(voyage, draft)
  List.filled_by(26, level => {
    longer: Draft = copy draft + [level]
    after = Sketch.of(voyage, longer)
    proof one_letter_more(voyage, draft, level, longer)
    NextLetter {
      level,
      water: after.water - before.water,
      moves_barge: after.barge > before.barge,
      is_listed: is_listed[level],
    }
  })
}

proof fn one_letter_more(voyage: Voyage, draft: Draft, level: Level, longer: Draft) {
  require longer == draft + [level]

  spec before = Sketch.of(voyage, draft)
  spec after = Sketch.of(voyage, longer)
  claim (after.barge > before.barge) == lets_through(voyage, draft, level)
}

spec fn leads_to_a_word(draft: Draft, level: Level, listed: [Word]) -> Bool {
  any word in listed {
    word.levels[..draft.size] == draft[..] and word.levels[draft.size] == level
  }
}

// Whether the next letter opens the gate at which the draft leaves the barge waiting. This works
// from the letters alone, so that it doesn't share a mistake with `Sketch.of`.
spec fn lets_through(voyage: Voyage, draft: Draft, level: Level) -> Bool {
  canal = voyage.canal
  if voyage.barge() == 5 {
    return draft.size == 4 and (canal.summit_level - level).abs() <= canal.posted
  }

  flight = [canal.river_level] + draft[..] + [level]
  voyage.barge() <= draft.size and every gate in voyage.barge()..=draft.size {
    (flight[gate + 1] - flight[gate]).abs() <= canal.posted
  }
}

// Nobody is misled by a key. However the word goes on, it draws at least the key's cost on top of
// the draft's, a green key does take the barge further, and a faded key gives no listed word.
pub proof fn keys_are_honest(voyage: Voyage, draft: Draft, listed: [Word], word: Word) {
  require draft.size < chamber_count and word.levels[..draft.size] == draft[..]

  spec key = next_letters(voyage, draft, listed)[word.levels[draft.size]]
  spec sketch = Sketch.of(voyage, draft)
  spec move = voyage.preview(word)
  claim move.water >= sketch.water + key.water
  claim if key.moves_barge { move.barge > sketch.barge }
  claim if not key.is_listed { not listed.has(word) }
}
