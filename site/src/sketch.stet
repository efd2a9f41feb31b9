// What the first few letters of a word would do, so that it can be shown as they're typed.
import ./canal { Gate, Place, summit }
import ./voyage { Voyage }
import ./word { Level, Water, Word, chamber_count }

pub type Draft = List<Level> where it.size <= 5

// In `word`, the chambers that haven't been typed yet are left as they are.
pub data Sketch { typed_count: Size, word: Word, water: Water, barge: Place }

pub fn Sketch.of(voyage: Voyage, draft: Draft) -> Sketch {
  var word = voyage.word()
  for slot, level in draft { word.levels[slot] = level }
  move = voyage.preview(word)
  barge = min(move.barge, max(settled_gate_count(draft.size), voyage.barge()))
  Sketch { typed_count: draft.size, word, water: move.water, barge }
}

// Each letter settles the gate below its chamber, and the last one settles the top gate too.
fn settled_gate_count(typed_count: Size) -> Place {
  if typed_count >= chamber_count { summit } else { typed_count }
}

pub fn Sketch.settles(self, gate: Gate) -> Bool { gate < settled_gate_count(@typed_count) }

// However a draft is finished, it costs no less than its sketch, and takes the barge no less far.
// Once it's a whole word, the sketch is exact.
pub proof fn sketch_is_honest(voyage: Voyage, draft: Draft, word: Word) {
  require every slot in 0..draft.size { word.levels[slot] == draft[slot] }

  spec sketch = Sketch.of(voyage, draft)
  spec move = voyage.preview(word)
  claim sketch.water <= move.water and voyage.barge() <= sketch.barge <= move.barge
  claim if draft.size == chamber_count { sketch.water == move.water and sketch.barge == move.barge }
}

// What one more letter would do. `is_listed` says whether any listed word goes on that way.
pub data NextLetter { key level: Level, water: Int, moves_barge: Bool, is_listed: Bool }

pub fn next_letters(voyage: Voyage, draft: Draft, listed: [Word]) -> List<NextLetter> {
  require draft.size < chamber_count

  var is_listed = [false; 26]
  for word in listed {
    if word.levels[..draft.size] == draft[..] { is_listed[word.levels[draft.size]] = true }
  }

  before = Sketch.of(voyage, draft)
  List.filled_by(26, level => {
    after = Sketch.of(voyage, copy draft + [level])
    NextLetter {
      level,
      water: after.water - before.water,
      moves_barge: after.barge > before.barge,
      is_listed: is_listed[level],
    }
  })
}
