import ./lexicon { known }
import ./samples { water_flight }

test "a gate opens at the posted difference, uphill or down, and not at one more" {
  // C F I R S T T
  expect List.filled_by(6, gate => water_flight.difference(known("first"), gate))
    == [3, 3, 9, 1, 1, 0]
  expect water_flight.is_open(known("first"), 0) and not water_flight.is_open(known("girth"), 0)
  expect water_flight.is_open(known("heard"), 1) and not water_flight.is_open(known("ideal"), 1)
}

test "a barge sails until it meets a shut gate, and those behind it don't matter" {
  expect water_flight.reach(known("first"), river) == 2
  expect water_flight.reach(known("first"), 2) == 2
  expect water_flight.reach(known("first"), 3) == summit
  expect water_flight.reach(known("water"), summit) == summit
}
