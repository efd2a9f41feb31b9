// Which canal each date has. Saves go by the date, so nothing here may be changed in a way that
// gives a date another canal.
import random
import time
import ./canal { Canal, river }
import ./lexicon
import ./word { Level }

const rota_start: time.DayNumber = time.Date { year: 2027, month: 2, day: 1 }.day_number()
const rota_size = 1300   // Only 1,345 different canals can be drawn.
const year_length = 365  // A canal isn't set again for this many days.

// What a daily canal is drawn from. To change any of these would give the dates other canals.
const lowest_river = 3     // D
const highest_river = 14   // O
const lowest_summit = 18   // S
const highest_summit = 25  // Z
const least_posted = 2
const most_posted = 3
const least_lift = 8

const daily_words: List<Text> = [
  "alder", "barge", "beech", "brook", "cargo", "chalk", "cloud", "crags", "ducks", "ferry", "frost",
  "hedge", "heron", "hills", "locks", "marsh", "moors", "otter", "ridge", "river", "ropes", "stone",
  "trout", "water", "weirs", "wheat",
]

// From `rota_start` on, the days go round `canals`. `year_before` has the days that lead up to
// that, whose canals the first year has to avoid.
pub type Rota { year_before: List<Canal>, canals: List<Canal> }
  claim @year_before.size == year_length and @canals.size == rota_size
  claim every canal in @year_before { is_daily(canal) }
  claim every canal in @canals { is_daily(canal) }
  claim every i in 0..year_length { not @year_before.has(@canals[i]) }
  claim every i in 0..rota_size {
    every j in 0..i { @canals[i] != @canals[j] }
  }

pub fn Rota.deal() -> Rota {
  year_before = List.filled_by(year_length, i => drawn_for(rota_start - year_length + i))
  var canals = List<Canal>(), used = Set<Canal>(), rng = random.new(rota_start)
  while canals.size < rota_size {
    invariant every i, canal in canals {
      is_daily(canal) and used.has(canal) and (i >= year_length or not year_before.has(canal))
    }

    invariant every i in 0..canals.size {
      every j in 0..i { canals[i] != canals[j] }
    }

    canal = draw(edit rng)
    if used.has(canal) or (canals.size < year_length and year_before.has(canal)) { continue }

    // Two days running with one first word would feel like the same puzzle.
    yesterday = canals.last() else year_before[year_length - 1]
    if canal.first_word == yesterday.first_word { continue }
    canals.push(canal)
    used.add(canal)
  }

  Rota { year_before, canals }
}

pub fn Rota.canal_on(self, date: time.Date) -> Canal {
  days_in = date.day_number() - rota_start
  if days_in >= 0 { return @canals[days_in % rota_size] }
  if days_in >= -year_length { return @year_before[days_in + year_length] }
  drawn_for(date.day_number())
}

// Before the rota, each day drew its canal without regard to the others.
fn drawn_for(day: time.DayNumber) -> Canal {
  var rng = random.new(day)
  draw(edit rng)
}

fn draw(edit rng: random.Rng) -> Canal {
  claim is_daily(result)

  loop {
    canal = Canal {
      river_level: between(edit rng, lowest_river, highest_river),
      first_word: lexicon.known(daily_words[rng.below(daily_words.size)]),
      summit_level: between(edit rng, lowest_summit, highest_summit),
      posted: between(edit rng, least_posted, most_posted),
    }

    if is_worth_playing(canal) { return canal }
  }
}

fn between(edit rng: random.Rng, least: Level, most: Level) -> Level {
  require least <= most
  claim least <= result <= most

  least + rng.below(most - least + 1)
}

// What `atlas.daily` promises of every canal.
spec fn is_daily(canal: Canal) -> Bool {
  canal.posted >= 1
    and canal.river_level < canal.summit_level
    and (canal.river_level - canal.first_word.levels[0]).abs() > canal.posted
    and canal.first_word.levels[4] + 8 <= canal.summit_level - canal.posted
}

// The barge has to start behind a shut gate, and the top chamber has to need a real lift, or some
// days could be sailed on no water at all.
fn is_worth_playing(canal: Canal) -> Bool {
  canal.first_stop() == river
    and canal.summit_level - canal.posted - canal.first_word.levels[4] >= least_lift
}
