// Ties the chart to real voyages: sizing the reservoir, sailing the cheapest route, giving hints,
// and telling when a voyage can no longer be finished.
import ./canal { summit }
import ./chart { Chart, no_word_beats }
import ./sketch { Draft }
import ./voyage { Voyage, state_after }
import ./word { Word, chamber_count, water_between }

// The reservoir holds the water of the cheapest route, and `spare` steps more.
pub fn launch(chart: Chart, spare: u8) -> Voyage {
  claim result.reservoir == chart.par() + spare
  claim result.canal == chart.canal and result.moves.is_empty()

  Voyage(chart.canal, chart.par() + spare)
}

pub fn water_to_finish(chart: Chart, voyage: Voyage) -> Int {
  chart.water_needed(voyage.word(), voyage.barge())
}

pub fn is_stranded(chart: Chart, voyage: Voyage) -> Bool {
  water_to_finish(chart, voyage) > voyage.water_left()
}

pub fn would_strand(chart: Chart, voyage: Voyage, word: Word) -> Bool {
  move = voyage.preview(word)
  move.water + chart.water_needed(word, move.barge) > voyage.water_left()
}

// A word is warned of exactly when playing it leaves the barge stranded.
pub proof fn warning_comes_true(chart: Chart, before: Voyage, after: Voyage, word: Word) {
  require after.canal == before.canal and after.reservoir == before.reservoir
  require after.moves == before.moves + [before.preview(word)]
  claim would_strand(chart, before, word) == is_stranded(chart, after)
}

// Finishes a voyage in the cheapest way. It plays by the same rules as anyone, and is never
// refused.
pub fn finish(chart: Chart, voyage: Voyage) -> Voyage {
  require voyage.canal == chart.canal and not is_stranded(chart, voyage)
  claim never panics
  claim result.has_arrived()
    and result.canal == voyage.canal
    and result.reservoir == voyage.reservoir
  claim goes_on_from(result, voyage, chart.listed)
  claim result.spent() == voyage.spent() + water_to_finish(chart, voyage)

  var sailed = voyage
  while sailed.barge() < summit {
    invariant goes_on_from(sailed, voyage, chart.listed)
    invariant sailed.spent() + water_to_finish(chart, sailed)
      == voyage.spent() + water_to_finish(chart, voyage)
    decreases summit - sailed.barge()

    word = chart.best_word(sailed.word(), sailed.barge())

    // The word's cost is part of the water to finish, which the reservoir still holds.
    prove water_between(sailed.word(), word) <= sailed.water_left()
    sailed.play(word, chart.listed) catch _ { panic("the best word was refused") }
  }

  sailed
}

// The later voyage begins with the earlier one's moves, and adds only listed words.
spec fn goes_on_from(later: Voyage, earlier: Voyage, listed: [Word]) -> Bool {
  earlier.moves.size <= later.moves.size
    and later.moves[..earlier.moves.size] == earlier.moves
    and every i in earlier.moves.size..later.moves.size { listed.has(later.moves[i].word) }
}

// Every canal can be finished from its reservoir, on exactly the water that the page calls par.
pub fn cheapest_voyage(chart: Chart) -> Voyage {
  claim never panics
  claim result.has_arrived() and result.spent() == chart.par()
  claim result.canal == chart.canal and every move in result.moves { chart.listed.has(move.word) }

  finish(chart, launch(chart, 0))
}

// From any point in a voyage that arrived, the rest of it drew at least what the chart said.
pub proof fn rest_is_no_cheaper(chart: Chart, voyage: Voyage, played: Size) {
  require voyage.canal == chart.canal and voyage.has_arrived() and played <= voyage.moves.size
  require every move in voyage.moves { chart.listed.has(move.word) }

  spec then = state_after(voyage.canal, voyage.moves, played)
  claim voyage.moves[played..].sum(move => Int(move.water))
    >= chart.water_needed(then.word, then.barge)

  decreases voyage.moves.size - played

  if played < voyage.moves.size {
    rest_is_no_cheaper(chart, voyage, played + 1)
    no_word_beats(chart, then.word, then.barge, voyage.moves[played].word)
  }
}

// Nobody beats par, with any number of listed words and a reservoir of any size.
pub proof fn par_is_unbeatable(chart: Chart, voyage: Voyage) {
  require voyage.canal == chart.canal and voyage.has_arrived()
  require every move in voyage.moves { chart.listed.has(move.word) }
  claim voyage.spent() >= chart.par()

  rest_is_no_cheaper(chart, voyage, 0)
}

// Nobody is told that they're stranded if they could have gone on to arrive.
pub proof fn stranded_is_final(chart: Chart, earlier: Voyage, later: Voyage) {
  require earlier.canal == chart.canal and later.canal == chart.canal
  require later.reservoir == earlier.reservoir and later.has_arrived()
  require earlier.moves.size <= later.moves.size
  require later.moves[..earlier.moves.size] == earlier.moves
  require every move in later.moves { chart.listed.has(move.word) }
  claim not is_stranded(chart, earlier)

  rest_is_no_cheaper(chart, later, earlier.moves.size)
}

// Keeps as much of the draft as agrees with the best word, and gives away one letter more.
pub fn hint(best: Word, draft: Draft) -> Draft {
  claim result.size >= 1 and result[..] == best.levels[..result.size]
  claim result.size - 1 <= draft.size and result[..result.size - 1] == draft[..result.size - 1]
  claim result.size == chamber_count or draft.get(result.size - 1) != result[result.size - 1]

  var agreed = 0
  while agreed < draft.size and draft[agreed] == best.levels[agreed] { agreed += 1 }
  best.levels[..min(agreed + 1, chamber_count)]
}
