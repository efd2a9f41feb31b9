import ./lexicon { known }

// The river is at C and the summit at T.
const flight = Canal { river_level: 2, first_word: known("water"), summit_level: 19, posted: 3 }

test "a gate opens at the posted difference, uphill or down, and not at one more" {
  // C F I R S T T
  expect List.filled_by(6, gate => flight.difference(known("first"), gate)) == [3, 3, 9, 1, 1, 0]
  expect flight.is_open(known("first"), 0) and not flight.is_open(known("girth"), 0)
  expect flight.is_open(known("heard"), 1) and not flight.is_open(known("ideal"), 1)
}

test "a barge sails until it meets a shut gate, and those behind it don't matter" {
  expect flight.reach(known("first"), river) == 2
  expect flight.reach(known("first"), 2) == 2
  expect flight.reach(known("first"), 3) == summit
  expect flight.reach(known("water"), summit) == summit
}
