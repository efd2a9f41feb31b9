// Finds the cheapest way to the summit from any position, by working down from the top gate.
//
// A word that leaves the barge where it is never helps, since no detour saves water. So a cheapest
// route only uses words that open the gate in front of the barge. For the same reason, most of
// those can be left out too: if it costs nothing extra to change one into another, the other will
// do.
import ./canal { Canal, Gate, Place, summit }
import ./word { Word, no_detour_saves_water, water_between }

// A word to play, with the water and the number of words that it takes to finish from there.
pub data Leg { word: Word, water: Int, word_count: Int }

pub type Chart {
  pub readonly canal: Canal,
  pub readonly listed: List<Word>,
  openers: List<List<Leg>>,
}
  claim @openers.size == summit
  claim every gate in 0..summit { is_charted(@canal, @listed, @openers, gate) }

// A gate's legs are listed words that open it, and each knows the water that's needed after it.
spec fn is_charted(canal: Canal, listed: [Word], openers: [List<Leg>], gate: Gate) -> Bool {
  openers[gate].size > 0
    and covers_every_opener(canal, listed, openers, openers[gate], gate)
    and every leg in openers[gate] { is_sound(canal, listed, openers, gate, leg) }
}

// Each word that opens the gate can be changed into one of the legs at no loss.
spec fn covers_every_opener(
  canal: Canal,
  listed: [Word],
  openers: [List<Leg>],
  legs: [Leg],
  gate: Gate,
) -> Bool {
  every word in listed {
    if canal.is_open(word, gate) {
      any leg in legs {
        is_unbeaten(
          openers,
          canal.reach(word, gate),
          word,
          water_between(word, leg.word) + leg.water,
        )
      }
    }
  }
}

spec fn is_sound(canal: Canal, listed: [Word], openers: [List<Leg>], gate: Gate, leg: Leg) -> Bool {
  listed.has(leg.word)
    and canal.is_open(leg.word, gate)
    and is_within(leg, summit - gate - 1)
    and is_least(openers, canal.reach(leg.word, gate), leg.word, leg.water)
}

// Each word passes a gate and draws at most 125, so none of the sums here can overflow.
spec fn is_within(leg: Leg, gate_count: Int) -> Bool {
  0 <= leg.word_count <= gate_count and 0 <= leg.water <= 125 * leg.word_count
}

spec fn is_unbeaten(openers: [List<Leg>], barge: Place, from: Word, water: Int) -> Bool {
  if barge == summit { return water <= 0 }
  every leg in openers[barge] { water <= water_between(from, leg.word) + leg.water }
}

spec fn is_least(openers: [List<Leg>], barge: Place, from: Word, water: Int) -> Bool {
  if barge == summit { return water == 0 }
  is_unbeaten(openers, barge, from, water)
    and any leg in openers[barge] { water == water_between(from, leg.word) + leg.water }
}

// Picks the leg that finishes on the least water, and adds to it the change to its word. Of those
// that tie, it picks one with the fewest words.
fn cheapest(legs: [Leg], from: Word) -> Leg {
  proved require legs.size > 0 and every leg in legs { is_within(leg, summit) }
  claim never panics
  claim every leg in legs { result.water <= water_between(from, leg.word) + leg.water }
  claim any leg in legs { result == by_way_of(leg, from) }

  var best = by_way_of(legs[0], from)
  for leg in legs {
    // This is the survey's inner loop, so it only builds a leg when that's an improvement.
    water = water_between(from, leg.word) + leg.water
    if water < best.water or (water == best.water and leg.word_count + 1 < best.word_count) {
      best = by_way_of(leg, from)
    }
  }

  best
}

fn by_way_of(leg: Leg, from: Word) -> Leg {
  Leg { ..leg, water: water_between(from, leg.word) + leg.water, word_count: leg.word_count + 1 }
}

fn legs_through(canal: Canal, listed: [Word], openers: [List<Leg>], gate: Gate) -> List<Leg> {
  proved require openers.size == summit
  proved require every above in gate + 1..summit { is_charted(canal, listed, openers, above) }
  claim covers_every_opener(canal, listed, openers, result, gate)
  claim every leg in result { is_sound(canal, listed, openers, gate, leg) }

  var legs = List<Leg>()
  for word in listed {
    if not canal.is_open(word, gate) { continue }
    leg = leg_from(openers, canal.reach(word, gate), word)
    if not legs.any(other => will_do_for(other, leg)) { legs.push(leg) }
  }

  legs
}

fn will_do_for(other: Leg, leg: Leg) -> Bool {
  water = water_between(leg.word, other.word) + other.water
  water < leg.water or (water == leg.water and other.word_count <= leg.word_count)
}

fn leg_from(openers: [List<Leg>], barge: Place, word: Word) -> Leg {
  proved require openers.size == summit
  proved require barge == summit or openers[barge].size > 0
  proved require barge == summit
    or every leg in openers[barge] { is_within(leg, summit - barge - 1) }
  claim never panics
  claim result.word == word and is_within(result, summit - barge)
  claim is_least(openers, barge, word, result.water)

  if barge == summit { return Leg { word, water: 0, word_count: 0 } }
  Leg { ..cheapest(openers[barge], word), word }
}

// Returns none if there's a gate that no listed word opens.
pub fn Chart.survey(canal: Canal, listed: [Word]) -> Chart? {
  claim (result is none) == any gate in 0..summit {
    every word in listed { not canal.is_open(word, gate) }
  }

  claim if result is some(chart) { chart.canal == canal and chart.listed == listed }

  var openers = List.filled(summit, List<Leg>())
  for gate in reverse 0..summit {
    // The gates are charted from the top down, since each relies on those above it.
    invariant every above in gate + 1..summit { is_charted(canal, listed, openers, above) }

    legs = legs_through(canal, listed, openers, gate)
    if legs.is_empty() { return none }
    openers[gate] = legs
  }

  Chart { canal, listed, openers }
}

// The least water that takes a barge to the summit, with the chambers now at `from`.
pub fn Chart.water_needed(self, from: Word, barge: Place) -> Int {
  claim never panics
  claim 0 <= result <= 125 * summit and is_least(@openers, barge, from, result)

  leg_from(@openers, barge, from).water
}

pub fn Chart.par(self) -> Int { @water_needed(@canal.first_word, @canal.first_stop()) }

// The next word of a cheapest route. It moves the barge, and wastes nothing.
pub fn Chart.best_word(self, from: Word, barge: Gate) -> Word {
  claim never panics
  claim @listed.has(result) and @canal.reach(result, barge) > barge
  claim @water_needed(from, barge)
    == water_between(from, result) + @water_needed(result, @canal.reach(result, barge))

  cheapest(@openers[barge], from).word
}

// No word, whether or not it moves the barge, leads to the summit on less water than the chart
// says.
pub proof fn no_word_beats(chart: Chart, from: Word, barge: Place, word: Word) {
  require chart.listed.has(word)
  claim chart.water_needed(from, barge)
    <= water_between(from, word) + chart.water_needed(word, chart.canal.reach(word, barge))

  if barge < summit and not chart.canal.is_open(word, barge) {
    // The barge stays put, so the best word after this one could have been played at once.
    no_detour_saves_water(from, word, cheapest(chart.openers[barge], word).word)
  }
}

// However often a canal is surveyed, one word list gives it one par.
pub proof fn par_goes_by_the_canal(one: Chart, other: Chart) {
  require one.canal == other.canal and one.listed == other.listed
  claim one.par() == other.par()

  needs_no_more(one, other, one.canal.first_word, one.canal.first_stop())
  needs_no_more(other, one, one.canal.first_word, one.canal.first_stop())
}

proof fn needs_no_more(one: Chart, other: Chart, from: Word, barge: Place) {
  require one.canal == other.canal and one.listed == other.listed
  claim one.water_needed(from, barge) <= other.water_needed(from, barge)
  decreases summit - barge

  if barge < summit {
    spec word = other.best_word(from, barge)

    // The first chart could play the other's best word, and needs no more after it.
    no_word_beats(one, from, barge, word)
    needs_no_more(one, other, word, one.canal.reach(word, barge))
  }
}
