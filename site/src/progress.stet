// What's kept in the browser between visits.
import json { Json }
import ./atlas { Puzzle }
import ./rating { Stars }
import ./session { Session }
import ./word { Word }

pub data Best { spent: Int, stars: Stars }

// Both maps go by a puzzle's id. Only a voyage's words are kept, and they're played again when it's
// resumed, so nothing that's saved can get round the rules.
pub data Progress {
  current: Text = "",
  words: Map<Text, List<Text>> = Map(),
  bests: Map<Text, Best> = Map(),
}

Best is Json
Progress is Json

pub fn Progress.record(edit self, id: Str, finished: Best) {
  claim @bests.get(id) is some(best) and best.spent <= finished.spent
  claim every other, earlier in old @bests {
    @bests.get(other) is some(best) and best.spent <= earlier.spent
  }

  if @bests.get(id) is some(best) and best.spent <= finished.spent { return }
  @bests[id] = finished
}

// Plays the saved words, up to the first one that's refused.
pub fn Progress.resume(self, puzzle: Puzzle) -> Session {
  var resumed = Session(puzzle)
  texts = @words.get(puzzle.id) else return resumed
  for text in texts {
    word = Word.parse(text) else break
    resumed.play(word) catch _ { break }
  }

  resumed
}
