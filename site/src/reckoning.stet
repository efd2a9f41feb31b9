// What a voyage will spend at best, and how much of that each of its words threw away.
import ./chart { Chart, no_word_beats }
import ./pilot { water_to_finish }
import ./voyage { Voyage, state_after }

// The water that's spent, and the least that could finish, whether or not the reservoir has it.
pub fn forecast(chart: Chart, voyage: Voyage) -> Int {
  claim result == forecast_after(chart, voyage, voyage.moves.size)

  voyage.spent() + water_to_finish(chart, voyage)
}

// What the forecast was when only the first `count` words had been played.
pub spec fn forecast_after(chart: Chart, voyage: Voyage, count: Size) -> Int {
  require count <= voyage.moves.size

  then = state_after(voyage.canal, voyage.moves, count)
  voyage.moves[..count].sum(move => Int(move.water)) + chart.water_needed(then.word, then.barge)
}

// No way of going on from a voyage arrives on less than its forecast, with any reservoir.
pub proof fn forecast_is_unbeatable(chart: Chart, voyage: Voyage, later: Voyage) {
  require voyage.canal == chart.canal and later.canal == chart.canal and later.has_arrived()
  require voyage.moves.size <= later.moves.size and later.moves[..voyage.moves.size] == voyage.moves
  require every move in later.moves { chart.listed.has(move.word) }
  claim later.spent() >= forecast(chart, voyage)

  pilot.rest_is_no_cheaper(chart, later, voyage.moves.size)
}

// With the same words and a reservoir that holds the forecast, a voyage can arrive on just that.
pub proof fn forecast_can_be_met(chart: Chart, voyage: Voyage, roomy: Voyage) {
  require voyage.canal == chart.canal and roomy.canal == chart.canal and roomy.moves == voyage.moves
  require roomy.reservoir >= forecast(chart, voyage)

  spec finished = pilot.finish(chart, roomy)
  claim finished.has_arrived() and finished.spent() == forecast(chart, voyage)
  claim finished.moves[..voyage.moves.size] == voyage.moves
  claim every i in voyage.moves.size..finished.moves.size {
    chart.listed.has(finished.moves[i].word)
  }
}

// How much each word raised the forecast.
pub fn wastes(chart: Chart, voyage: Voyage) -> List<Int> {
  require voyage.canal == chart.canal
  proved require every move in voyage.moves { chart.listed.has(move.word) }
  claim result.size == voyage.moves.size
  claim every i, waste in result {
    waste == forecast_after(chart, voyage, i + 1) - forecast_after(chart, voyage, i)
  }

  // No word is said to have saved water, and none that was lost goes unaccounted for.
  claim every waste in result { waste >= 0 }
  claim result.sum() == forecast(chart, voyage) - chart.par()

  var found = List<Int>(), needed = chart.par()
  for at, move in voyage.moves {
    invariant found.sum() == forecast_after(chart, voyage, at) - chart.par()

    // What the word drew and what's needed after it can't be less than what was needed before.
    spec before = state_after(voyage.canal, voyage.moves, at)
    proof no_word_beats(chart, before.word, before.barge, move.word)
    still_needed = chart.water_needed(move.word, move.barge)
    found.push(move.water + still_needed - needed)
    needed = still_needed
  }

  found
}

// The row that wasted the most, or the earliest of those that tie. There's none if no word wasted
// any.
pub fn worst_row(wasted: [Int]) -> Size? {
  claim (result is none) == every waste in wasted { waste <= 0 }
  claim if result is some(row) {
    row < wasted.size
      and (every waste in wasted { waste <= wasted[row] })
      and every earlier in 0..row { wasted[earlier] < wasted[row] }
  }

  most = try wasted.max()
  if most > 0 { wasted.find(most) } else { none }
}
