import ./pilot

test "every canal climbs, and begins with a listed word and a shut gate" {
  for puzzle in tour {
    expect puzzle.canal.river_level < puzzle.canal.summit_level
    expect lexicon.words.has(puzzle.canal.first_word)
    expect puzzle.canal.first_stop() == river
  }
}

// These came from a separate search, written in C. A change to the word list may change them.
test "each canal has the par that it was chosen for" {
  set_time_limit(120s)
  expect tour.map(puzzle => puzzle.chart().par())
    == [11, 10, 10, 12, 12, 15, 16, 14, 18, 17, 26, 23]
}

test "any day has a canal that climbs from a shut gate, and its id finds it again" (
  day: time.Date,
) {
  puzzle = daily(day)
  expect puzzle.canal.river_level < puzzle.canal.summit_level and puzzle.canal.first_stop() == river
  expect find(puzzle.id) == puzzle and puzzle.next() is none
}

test "a week of daily canals can each be sailed on par" {
  set_time_limit(120s)
  for day in 1..=7 {
    chart = daily(time.Date { year: 2027, month: 1, day }).chart()
    expect chart.par() >= 8 and pilot.cheapest_voyage(chart).spent() == chart.par()
  }
}

// So every daily canal has a chart, whatever its river and its summit.
test "every gate can be opened, for every letter and the strictest posting" {
  for level in 0..=25 {
    canal = Canal { ..tour[0].canal, river_level: level, summit_level: level, posted: 1 }
    for gate in 0..6 { expect lexicon.words.any(word => canal.is_open(word, gate)) }
  }
}

expect daily_words.all(text => lexicon.words.has(lexicon.known(text)))

test "a month of days has a month of different canals" {
  first = time.Date { year: 2027, month: 1, day: 1 }
  expect Set.of(first.through(first.with_day(31)).map(day => daily(day).canal)).size == 31
}
