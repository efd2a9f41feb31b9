// A puzzle, with its chart and a voyage on it. The page keeps one of these in a var, and no other
// file can change a part of it, so the claims on the type hold after every handler.
import ./atlas { Puzzle }
import ./chart { Chart, par_goes_by_the_canal }
import ./lexicon
import ./pilot
import ./rating { Stars, earned, stars_for }
import ./reckoning { forecast_after }
import ./voyage { Voyage, is_without }
import ./word { Word, water_between }

pub type Session {
  pub readonly puzzle: Puzzle,
  pub readonly chart: Chart,
  pub readonly voyage: Voyage,

  // The voyage from before starting over, for as long as Undo would bring it back.
  pub readonly wiped: Voyage? = none,
}
  claim @chart.canal == @puzzle.canal and @voyage.canal == @puzzle.canal
  claim @chart.listed == lexicon.words
  claim @voyage.reservoir == @chart.par() + @puzzle.spare
  claim every move in @voyage.moves { lexicon.words.has(move.word) }

  // Bringing it back can't replace a word that was played since, or get round the rules.
  claim if @wiped is some(wiped) {
    @voyage.moves.is_empty()
      and wiped.canal == @voyage.canal
      and wiped.reservoir == @voyage.reservoir
      and every move in wiped.moves { lexicon.words.has(move.word) }
  }

pub fn Session.new(puzzle: Puzzle) -> Session {
  claim result.puzzle == puzzle and result.voyage.moves.is_empty() and result.wiped is none

  chart = puzzle.chart()
  voyage = pilot.launch(chart, puzzle.spare)
  Session { puzzle, chart, voyage }
}

pub fn Session.play(edit self, word: Word) {
  spec before = old @voyage
  claim succeeds
    == (lexicon.words.has(word)
      and word != before.word()
      and water_between(before.word(), word) <= before.water_left()
      and not before.has_arrived())
  claim if fails { identical(self, old self) }
  claim if succeeds { @voyage.moves == before.moves + [before.preview(word)] }
  claim @puzzle == old @puzzle

  @voyage.play(word, @chart.listed)
  @wiped = none
}

pub fn Session.undo(edit self) {
  claim if (old @wiped) is some(wiped) {
    @voyage == wiped
  } else {
    @voyage.moves == (old @voyage.moves)[..max((old @voyage.moves).size - 1, 0)]
  }

  claim @puzzle == old @puzzle and @wiped is none

  if @wiped.take() is some(wiped) { @voyage = wiped } else { @voyage.undo() }
}

pub fn Session.forget_wiped(edit self) {
  claim @wiped is none and @voyage == old @voyage and @puzzle == old @puzzle

  @wiped = none
}

pub fn Session.go_back(edit self, row: Size) {
  require row < @voyage.moves.size
  claim @voyage.moves == (old @voyage.moves)[..row] and not @voyage.has_arrived()
  claim @voyage.canal == old @voyage.canal and @voyage.reservoir == old @voyage.reservoir
  claim @puzzle == old @puzzle

  @voyage.go_back(row)
}

pub fn Session.drop_word(edit self, row: Size) {
  require row < @voyage.moves.size and @voyage.got_nowhere(row)
  claim is_without(@voyage, old @voyage, row) and @puzzle == old @puzzle

  // A drop leaves the player no worse off.
  claim @voyage.barge() == old @voyage.barge() and @voyage.spent() <= old @voyage.spent()
  claim @stars() >= old @stars() and @forecast() <= old @forecast()
  claim if @is_stranded() { old @is_stranded() }

  @voyage.drop_word(row)
}

pub fn Session.start_over(edit self) {
  claim @voyage.moves.is_empty() and @puzzle == old @puzzle
  claim if (old @voyage.moves).is_empty() { @wiped == old @wiped } else { @wiped == old @voyage }

  if @voyage.moves.is_empty() { return }
  @wiped = replace(edit @voyage, pilot.launch(@chart, @puzzle.spare))
}

pub fn Session.stars(self) -> Stars {
  claim result == earned(@voyage.spent() - @chart.par(), @puzzle.spare)

  stars_for(@voyage.spent(), @chart.par(), @puzzle.spare)
}

pub fn Session.is_stranded(self) -> Bool {
  claim if @voyage.moves.is_empty() { not result }

  pilot.is_stranded(@chart, @voyage)
}

pub fn Session.forecast(self) -> Int {
  claim result == forecast_after(@chart, @voyage, @voyage.moves.size)
  claim if @voyage.moves.is_empty() { result == @chart.par() }
  claim if @voyage.has_arrived() { result == @voyage.spent() }
  claim (result > @voyage.reservoir) == @is_stranded()

  reckoning.forecast(@chart, @voyage)
}

pub fn Session.wastes(self) -> List<Int> {
  claim every i, waste in result {
    waste == forecast_after(@chart, @voyage, i + 1) - forecast_after(@chart, @voyage, i)
  }

  claim result.size == @voyage.moves.size and every waste in result { waste >= 0 }
  claim result.sum() == @forecast() - @chart.par()
  claim if @voyage.has_arrived() { result.sum() == @voyage.spent() - @chart.par() }

  reckoning.wastes(@chart, @voyage)
}

// The word behind a hint. There's none once the barge has arrived or is stranded.
pub fn Session.best_word(self) -> Word? {
  claim (result is none) == (@voyage.has_arrived() or @is_stranded())

  // Whoever takes a hint isn't refused, and gets further without wasting any water.
  claim if result is some(word) {
    @voyage.refusal(word, lexicon.words) is none and @voyage.preview(word).barge > @voyage.barge()
  }

  claim if result is some(word) {
    @voyage.preview(word).water + @chart.water_needed(word, @voyage.preview(word).barge)
      == pilot.water_to_finish(@chart, @voyage)
  }

  if @voyage.has_arrived() or @is_stranded() { return none }
  @chart.best_word(@voyage.word(), @voyage.barge())
}

// No voyage is lost by starting over, whichever button did it and however it came to be pressed.
pub proof fn undo_reverses_starting_over(session: Session) {
  require not session.voyage.moves.is_empty()
  claim if started_over_and_undone(session) returns back {
    back.voyage == session.voyage and back.puzzle == session.puzzle
  }
}

spec fn started_over_and_undone(session: Session) -> Session {
  var later = session
  later.start_over()
  later.undo()
  later
}

// The proofs about par assume that a chart and a voyage belong together. A session's always do, so
// this lemma and the next two assume nothing of the kind.
pub proof fn nobody_beats_par(session: Session) {
  require session.voyage.has_arrived()
  claim session.chart.par() <= session.voyage.spent() <= session.chart.par() + session.puzzle.spare

  pilot.par_is_unbeatable(session.chart, session.voyage)
}

// If any voyage on the same puzzle goes on from this one and arrives, this one isn't stranded.
pub proof fn stranded_cannot_arrive(session: Session, later: Session) {
  require later.puzzle == session.puzzle and later.voyage.has_arrived()
  require session.voyage.moves.size <= later.voyage.moves.size
  require later.voyage.moves[..session.voyage.moves.size] == session.voyage.moves
  claim not session.is_stranded()

  par_goes_by_the_canal(session.chart, later.chart)
  pilot.stranded_is_final(session.chart, session.voyage, later.voyage)
}

// Whoever isn't called stranded can still arrive, on listed words and the water that they have.
pub proof fn afloat_can_arrive(session: Session) {
  require not session.is_stranded()

  spec finished = pilot.finish(session.chart, session.voyage)
  claim finished.has_arrived() and finished.reservoir == session.voyage.reservoir
  claim finished.canal == session.puzzle.canal
  claim finished.moves[..session.voyage.moves.size] == session.voyage.moves
  claim every move in finished.moves { lexicon.words.has(move.word) }
}
