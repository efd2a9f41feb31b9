// Finds the cheapest way to the summit from any position, by working down from the top gate.
//
// A word that leaves the barge where it is never helps, since no detour saves water. So a cheapest
// route only uses words that open the gate in front of the barge, and the chart lists just those.
import ./canal { Canal, Gate, Place, river, summit }
import ./word { Word, water_between }

// A word to play, with the water and the number of words that it takes to finish from there.
pub data Leg { word: Word, water: Int, word_count: Int }

pub type Chart {
  pub readonly canal: Canal,
  pub readonly listed: List<Word>,
  openers: List<List<Leg>>,
}
  claim @openers.size == summit
  claim every gate in 0..summit { is_charted(@canal, @listed, @openers, gate) }

// A gate's legs are the listed words that open it, and each knows the water that's needed after it.
spec fn is_charted(canal: Canal, listed: [Word], openers: [List<Leg>], gate: Gate) -> Bool {
  openers[gate].size > 0
    and (every word in listed {
      if canal.is_open(word, gate) {
        any leg in openers[gate] { leg.word == word }
      }
    })
    and (every leg in openers[gate] {
      listed.has(leg.word)
        and canal.is_open(leg.word, gate)
        and is_least(openers, canal.reach(leg.word, gate), leg.word, leg.water)
    })
}

spec fn is_least(openers: [List<Leg>], barge: Place, from: Word, water: Int) -> Bool {
  if barge == summit { return water == 0 }
  water >= 0
    and (every leg in openers[barge] { water <= water_between(from, leg.word) + leg.water })
    and (any leg in openers[barge] { water == water_between(from, leg.word) + leg.water })
}

// Picks the leg that finishes on the least water, counting the change to its word. Of those that
// tie, it picks one with the fewest words.
fn cheapest(legs: [Leg], from: Word) -> Leg {
  require legs.size > 0
  claim every leg in legs { result.water <= water_between(from, leg.word) + leg.water }
  claim any leg in legs {
    result.word == leg.word and result.water == water_between(from, leg.word) + leg.water
  }

  var best = by_way_of(legs[0], from)
  for leg in legs {
    water = water_between(from, leg.word) + leg.water
    if water < best.water or (water == best.water and leg.word_count + 1 < best.word_count) {
      best = by_way_of(leg, from)
    }
  }

  best
}

fn by_way_of(leg: Leg, from: Word) -> Leg {
  Leg { ..leg, water: water_between(from, leg.word) + leg.water, word_count: leg.word_count + 1 }
}

// The gates above this one have to be charted already.
fn legs_through(canal: Canal, listed: [Word], openers: [List<Leg>], gate: Gate) -> List<Leg> {
  proved require openers.size == summit
  proved require every above in gate + 1..summit { is_charted(canal, listed, openers, above) }
  claim every word in listed {
    if canal.is_open(word, gate) {
      any leg in result { leg.word == word }
    }
  }

  claim every leg in result {
    listed.has(leg.word)
      and canal.is_open(leg.word, gate)
      and is_least(openers, canal.reach(leg.word, gate), leg.word, leg.water)
  }

  var legs = List<Leg>()
  for word in listed {
    if canal.is_open(word, gate) { legs.push(leg_from(openers, canal.reach(word, gate), word)) }
  }

  legs
}

fn leg_from(openers: [List<Leg>], barge: Place, word: Word) -> Leg {
  proved require openers.size == summit
  proved require barge == summit or openers[barge].size > 0
  proved require barge == summit or every leg in openers[barge] { leg.water >= 0 }
  claim result.word == word and is_least(openers, barge, word, result.water)

  if barge == summit { return Leg { word, water: 0, word_count: 0 } }
  Leg { ..cheapest(openers[barge], word), word }
}

// Returns none if there's a gate that no listed word opens.
pub fn Chart.survey(canal: Canal, listed: [Word]) -> Chart? {
  claim (result is none) == any gate in 0..summit {
    every word in listed { not canal.is_open(word, gate) }
  }

  claim if result is some(chart) { chart.canal == canal and chart.listed == listed }

  var openers = List.filled(summit, List<Leg>())
  for gate in reverse 0..summit {
    invariant openers.size == summit
    invariant every above in gate + 1..summit { is_charted(canal, listed, openers, above) }

    legs = legs_through(canal, listed, openers, gate)
    if legs.is_empty() { return none }
    openers[gate] = legs
  }

  Chart { canal, listed, openers }
}

// The least water that takes a barge to the summit, with the chambers now at `from`.
pub fn Chart.water_needed(self, from: Word, barge: Place) -> Int {
  claim is_least(@openers, barge, from, result)

  leg_from(@openers, barge, from).water
}

pub fn Chart.par(self) -> Int { @water_needed(@canal.first_word, river) }

// The next word of a cheapest route. It moves the barge, and wastes nothing.
pub fn Chart.best_word(self, from: Word, barge: Gate) -> Word {
  claim @listed.has(result) and @canal.reach(result, barge) > barge
  claim @water_needed(from, barge)
    == water_between(from, result) + @water_needed(result, @canal.reach(result, barge))

  cheapest(@openers[barge], from).word
}

// No word, whether or not it moves the barge, leads to the summit on less water than the chart
// says.
pub proof fn no_word_beats(chart: Chart, from: Word, barge: Place, word: Word) {
  require chart.listed.has(word)
  claim chart.water_needed(from, barge)
    <= water_between(from, word) + chart.water_needed(word, chart.canal.reach(word, barge))
}
