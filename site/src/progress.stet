// What's kept in the browser between visits.
import json { Json }
import time
import ./atlas { Puzzle }
import ./chart { par_goes_by_the_canal }
import ./lexicon
import ./rating { Stars, earned }
import ./session { Session, nobody_beats_par }
import ./voyage { Voyage, next_move_is_allowed, same_words_same_moves }
import ./word { Word, reads_back }

pub data Best { spent: Int, stars: Stars }

// Both maps go by a puzzle's id, and only `record` adds anything new to them.
pub type Progress {
  pub readonly current: Text = "",
  words: Map<Text, List<Text>> = Map(),
  pub readonly bests: Map<Text, Best> = Map(),
}

Best is Json
pub Progress is Json

pub fn Progress.new() -> Progress { Progress {} }

// Keeps a session's words, and its score if it has arrived on less water than ever before.
pub fn Progress.record(edit self, session: Session) {
  spec id = session.puzzle.id
  spec spent = session.voyage.spent()
  spec earlier = (old @bests).get(id)
  spec is_new_best = session.voyage.has_arrived()
    and (earlier is none or earlier is some(best) and spent < best.spent)
  claim @current == id and @words.get(id) == session.voyage.moves.map(move => move.word.text())
  claim if not is_new_best { @bests.get(id) == earlier }
  claim if is_new_best {
    @bests.get(id) is some(best)
      and best.spent == spent
      and best.stars == earned(spent - session.chart.par(), session.puzzle.spare)
  }

  claim every other: Text { other == id or @words.get(other) == (old @words).get(other) }
  claim every other: Text { other == id or @bests.get(other) == (old @bests).get(other) }

  // No best is lost or made dearer, and no new one is so low that it couldn't be sailed.
  claim every other, before in old @bests {
    @bests.get(other) is some(best) and best.spent <= before.spent
  }

  claim if not session.voyage.has_arrived() { identical(@bests, old @bests) }
  claim if @bests.get(id) is some(best) { earlier == best or best.spent >= session.chart.par() }

  @current = session.puzzle.id
  @words[@current] = session.voyage.moves.map(move => move.word.text())
  if not session.voyage.has_arrived() { return }

  proof nobody_beats_par(session)
  finished = Best { spent: session.voyage.spent(), stars: session.stars() }
  if @bests.get(@current) is some(best) and best.spent <= finished.spent { return }
  @bests[@current] = finished
}

// Puts two records together. Where both have a canal, the later words stand, and the lower best.
pub fn Progress.overlaid(self, later: Progress) -> Progress {
  claim result.current == later.current
  claim every id: Text {
    result.words.get(id) == if later.words.has(id) { later.words.get(id) } else { @words.get(id) }
  }

  // No best is lost, made dearer or made up.
  claim every id, best in @bests { result.has_matched(id, best) }
  claim every id, best in later.bests { result.has_matched(id, best) }
  claim every id, best in result.bests { @bests.get(id) == best or later.bests.get(id) == best }

  var both = Progress { ..self, current: later.current }
  for id, texts in later.words { both.words[id] = texts }
  for id, best in later.bests {
    if not @has_matched(id, best) { both.bests[id] = best }
  }

  both
}

// The words and bests that an earlier record lacks. Other canals are left out, so that putting this
// over a newer record doesn't undo what has been played on them since.
pub fn Progress.changes_from(self, earlier: Progress) -> Progress {
  claim result.current == @current
  claim every id: Text {
    result.words.get(id)
      == if @words_on(id) == earlier.words_on(id) { none } else { @words.get(id) }
  }

  claim every id, best in @bests {
    earlier.has_matched(id, best) or result.bests.get(id) == best
  }

  claim every id, best in result.bests { @bests.get(id) == best }

  var changes = copy self
  changes.words.retain((id, texts) => texts != earlier.words_on(id))
  changes.bests.retain((id, best) => not earlier.has_matched(id, best))
  changes
}

fn Progress.words_on(self, id: Str) -> List<Text> { @words.get(id) else [] }

// Whether a canal has been finished on as little water as this, or less.
fn Progress.has_matched(self, id: Str, best: Best) -> Bool {
  @bests.get(id) is some(own) and own.spent <= best.spent
}

// Whether the words that are saved for a session's canal are just those that it has played.
pub fn Progress.has_words_of(self, session: Session) -> Bool {
  @words_on(session.puzzle.id) == session.voyage.moves.map(move => move.word.text())
}

// The days before today whose canals have a saved word or a best, newest first.
pub fn Progress.days_played_before(self, today: time.Date) -> List<time.Date> {
  // This spells out what counts as played, so that it doesn't rely on `is_played`.
  claim every day: time.Date {
    result.has(day)
      == (day < today
        and (@bests.has("{day}") or @words.get("{day}") is some(texts) and texts.size >= 1))
  }

  claim every i in 1..result.size { result[i - 1] > result[i] }

  ids = @words.keys() + @bests.keys()
  var days = Set<time.Date>()
  for at, id in ids {
    invariant every day in days { day < today and @is_played("{day}") }
    invariant every done in ids[..at] {
      if time.Date.parse(done) is some(day) and day < today and @is_played(done) { days.has(day) }
    }

    if time.Date.parse(id) is some(day) and day < today and @is_played(id) { days.add(day) }
  }

  days.keys().sorted_by(day => -day.day_number())
}

// Opening a canal saves an empty list of words, which doesn't count.
fn Progress.is_played(self, id: Str) -> Bool { @bests.has(id) or not @words_on(id).is_empty() }

// The canal that was open at the last move, or else the first.
pub fn Progress.last_open(self) -> Puzzle { atlas.find(@current) else atlas.tour[0] }

// Plays the saved words again, up to the first one that's refused. What comes back is a Session, so
// no saved words can get round the rules.
pub fn Progress.resume(self, puzzle: Puzzle) -> Session {
  spec kept = @words.get(puzzle.id) else []
  claim result.puzzle == puzzle and has_played(result.voyage, kept)
  claim if kept.get(result.voyage.moves.size) is some(next) and Word.parse(next) is some(word) {
    result.voyage.refusal(word, lexicon.words) is not none
  }

  var resumed = Session(puzzle)
  texts = @words.get(puzzle.id) else return resumed
  for at, text in texts {
    invariant resumed.puzzle == puzzle
      and resumed.voyage.moves.size == at
      and has_played(resumed.voyage, texts)

    word = Word.parse(text) else break
    resumed.play(word) catch _ { break }
  }

  resumed
}

// The voyage's words are the first of the texts, in order.
spec fn has_played(voyage: Voyage, texts: [Text]) -> Bool {
  voyage.moves.size <= texts.size
    and every i, move in voyage.moves { Word.parse(texts[i]) == move.word }
}

// Whatever else was saved, a session that's recorded and then resumed has lost nothing.
pub proof fn resuming_loses_nothing(progress: Progress, session: Session) {
  require progress.words.get(session.puzzle.id)
    == session.voyage.moves.map(move => move.word.text())

  claim if progress.resume(session.puzzle) returns resumed { resumed.voyage == session.voyage }

  if progress.resume(session.puzzle) returns resumed {
    // The reservoir is the same, and each word reads back, leads to the same move and is allowed.
    par_goes_by_the_canal(session.chart, resumed.chart)
    prove every move in session.voyage.moves { Word.parse(move.word.text()) == move.word } by {
      reads_back(move.word)
    }

    same_words_same_moves(resumed.voyage, session.voyage, resumed.voyage.moves.size)
    if resumed.voyage.moves.size < session.voyage.moves.size {
      next_move_is_allowed(resumed.voyage, session.voyage, lexicon.words)
    }
  }
}
