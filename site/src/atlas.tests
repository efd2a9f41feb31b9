import ./canal { river }

test "every canal climbs, and begins with a listed word and a shut gate" {
  for puzzle in tour {
    expect puzzle.canal.river_level < puzzle.canal.summit_level
    expect lexicon.words.has(puzzle.canal.first_word)
    expect puzzle.canal.first_stop() == river
  }
}

// These came from a separate search, written in C. A change to the word list may change them.
test "each canal has the par that it was chosen for" {
  set_time_limit(120s)
  expect tour.map(puzzle => puzzle.chart().par())
    == [11, 10, 10, 12, 12, 15, 16, 14, 18, 17, 26, 23]
}
