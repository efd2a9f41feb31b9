import codec
import sha256
import ./pilot
import ./word { letter_of }

// All that a saved voyage or best depends on, apart from the word list.
fn terms(puzzle: Puzzle) -> Text {
  canal = puzzle.canal
  flight =
    "{letter_of(canal.river_level)} {canal.first_word.text()} {letter_of(canal.summit_level)}"
  "{puzzle.id}: {flight}, within {canal.posted}, spare {puzzle.spare}"
}

// Saved words and bests go by these ids. A canal that has to change needs a new id.
test "each of the tour's ids keeps its canal and its spare" {
  expect tour.map(terms) == [
    "first_lift: J CANAL R, within 6, spare 40",
    "reed_beds: C REEDS X, within 5, spare 36",
    "otter_holt: G OTTER Y, within 5, spare 32",
    "coal_wharf: J WHARF T, within 5, spare 32",
    "swan_reach: H SWANS X, within 4, spare 28",
    "brook_end: K BROOK V, within 4, spare 28",
    "cider_press: K CIDER T, within 3, spare 24",
    "sheep_wash: L SHEEP V, within 3, spare 24",
    "three_mills: P MILLS Y, within 2, spare 20",
    "heron_stairs: O HERON V, within 2, spare 20",
    "slate_quarry: N SLATE V, within 1, spare 16",
    "high_peaks: D PEAKS W, within 1, spare 12",
  ]
}

test "the tour's ids find their canals, and each leads to the next" {
  for i, puzzle in tour {
    expect find(puzzle.id) == puzzle and puzzle.next() == tour.get(i + 1)
  }

  for id in ["", "gone", "First_Lift", "2027-02-30", "2027-1-8"] { expect find(id) is none }
}

fn daily_terms(id: Str) -> Text { terms(find(id) else panic("not a date")) }

// If these or the digests below fail, players' saves would be resumed on other canals, so mend
// `daily` and leave them as they are.
test daily_terms {
  "0000-01-01" => "0000-01-01: N CLOUD S, within 3, spare 24"
  "1969-12-31" => "1969-12-31: D MARSH Y, within 2, spare 24"
  "2026-12-31" => "2026-12-31: O BEECH S, within 3, spare 24"
  "2027-01-07" => "2027-01-07: O HEDGE W, within 2, spare 24"
  "2027-01-08" => "2027-01-08: H MARSH U, within 3, spare 24"
  "2027-01-31" => "2027-01-31: N BEECH X, within 2, spare 24"
  "2027-02-01" => "2027-02-01: M HEDGE W, within 3, spare 24"
  "2028-02-29" => "2028-02-29: J MARSH S, within 2, spare 24"
  "2038-01-20" => "2038-01-20: D RIDGE S, within 3, spare 24"
  "9999-12-31" => "9999-12-31: H CLOUD Y, within 3, spare 24"
}

fn digest(first: Str, last: Str) -> Text {
  listing = date(first).through(date(last)).map(day => terms(daily(day))).join("\n")
  codec.hex(sha256.sha256(listing))
}

// A small slip, such as one changed daily word, moves only a few dates in a hundred.
test "every date from 2007 to 2045 keeps its canal" {
  expect digest("2007-01-01", "2027-01-31")
    == "23ff7e6e99a26d6c8a9f40c7429ad3002f484a20a2e81eb05d94f049e68a84a9"
  expect digest("2027-02-01", "2045-12-31")
    == "6c73ae5a415208eb4644fb752560bcb73e1bec7fa45a3494d1f657f31ccb2556"
}

test "every canal climbs, and begins with a listed word and a shut gate" {
  for puzzle in tour {
    expect puzzle.canal.river_level < puzzle.canal.summit_level
    expect lexicon.words.has(puzzle.canal.first_word)
    expect puzzle.canal.first_stop() == river
  }
}

// These came from a separate search, written in C. A change to the word list may change them.
test "each canal has the par that it was chosen for" {
  set_time_limit(120s)
  expect tour.map(puzzle => puzzle.chart().par())
    == [11, 10, 10, 12, 12, 15, 16, 14, 18, 17, 26, 23]
}

test "any day has a canal that climbs from a shut gate, and its id finds it again" (
  day: time.Date,
) {
  puzzle = daily(day)
  expect puzzle.canal.river_level < puzzle.canal.summit_level and puzzle.canal.first_stop() == river
  expect find(puzzle.id) == puzzle and puzzle.next() is none
}

// These pars came from a separate search, written in Python.
test "a week of daily canals can each be sailed on par" {
  set_time_limit(120s)
  pars = [18, 21, 24, 17, 19, 21, 29, 13]
  for day in 1..=8 {
    chart = daily(time.Date { year: 2027, month: 1, day }).chart()
    expect chart.par() == pars[day - 1]
    expect chart.par() >= 8 and pilot.cheapest_voyage(chart).spent() == chart.par()
  }
}

// So every daily canal has a chart, whatever its river and its summit.
test "every gate can be opened, for every letter and the strictest posting" {
  for level in 0..=25 {
    canal = Canal { ..tour[0].canal, river_level: level, summit_level: level, posted: 1 }
    for gate in 0..6 { expect lexicon.words.any(word => canal.is_open(word, gate)) }
  }
}

test "a month of days has a month of different canals" {
  first = time.Date { year: 2027, month: 1, day: 1 }
  expect Set.of(first.through(first.with_day(31)).map(day => daily(day).canal)).size == 31
}

fn date(text: Str) -> time.Date { time.Date.parse(text) else panic("not a date") }

fn canals_on(first: time.DayNumber, last: time.DayNumber) -> List<Canal> {
  List.filled_by(last - first + 1, i => daily(time.Date.from_day_number(first + i)).canal)
}

test "from February 2027, each date differs from each of the 365 before it" {
  (first, last) = each(("2027-02-01", "2045-12-31"), ("9999-01-01", "9999-12-31"))
  canals = canals_on(date(first).day_number() - 365, date(last).day_number())
  for i in 365..canals.size { expect not canals[i - 365..i].has(canals[i]) }
}

test "from February 2027, no day has yesterday's first word, and each week is varied" {
  canals = canals_on(date("2027-01-31").day_number(), date("2045-12-31").day_number())
  for i in 1..canals.size { expect canals[i].first_word != canals[i - 1].first_word }
  for i in 7..=canals.size {
    week = canals[i - 7..i]
    expect Set.of(week.map(canal => canal.first_word)).size >= 3
    expect Set.of(week.map(canal => canal.river_level)).size >= 3
    expect Set.of(week.map(canal => canal.summit_level)).size >= 2
  }
}
