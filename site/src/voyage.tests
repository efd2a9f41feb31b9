import ./lexicon { known, words }

// The river is at C and the summit at T.
const flight = Canal { river_level: 2, first_word: known("water"), summit_level: 19, posted: 3 }

test "a voyage pays for what it raises, and sails as far as each word allows" {
  var voyage = Voyage(flight, 40)
  voyage.play(known("first"), words)
  expect voyage.barge() == 2 and voyage.spent() == 8 + 14 + 2
  voyage.play(known("abbey"), words)
  expect voyage.barge() == 4 and voyage.spent() == 24 + 5
  expect voyage.play(known("first"), words) fails Refusal.too_thirsty
  voyage.play(known("added"), words)
  expect voyage.barge() == 5 and voyage.water_left() == 40 - 29 - 4
}

test "a word may take the very last of the water, but no more" {
  var exact = Voyage(flight, 24), short = Voyage(flight, 23)
  exact.play(known("first"), words)
  expect exact.water_left() == 0
  expect short.play(known("first"), words) fails Refusal.too_thirsty
}

test "lowering is free even from an empty reservoir, and refunds nothing" {
  var voyage = Voyage(flight, 0)
  voyage.play(known("faded"), words)
  expect voyage.water_left() == 0 and voyage.barge() == 1
}

test "a word has to be listed and new, and nothing is played after the summit" {
  var voyage = Voyage(flight, 99)
  expect voyage.play(known("aaaaa"), words) fails Refusal.unlisted
  expect voyage.play(known("water"), words) fails Refusal.unchanged
  voyage.play(known("deeds"), words)
  voyage.play(known("first"), words)
  expect voyage.has_arrived()
  expect voyage.play(known("canal"), words) fails Refusal.arrived
}

test "undo puts everything back, and does nothing at the start" {
  var voyage = Voyage(flight, 40)
  voyage.play(known("first"), words)
  voyage.undo()
  expect voyage == Voyage(flight, 40)
  voyage.undo()
  expect voyage == Voyage(flight, 40)
}

test "going back gives the voyage from before that word, as that many undos do" {
  var voyage = Voyage(flight, 199), before = List<Voyage>()
  for text in ["faded", "water", "faded", "deeds", "first"] {
    before.push(voyage)
    voyage.play(known(text), words)
  }

  expect voyage.has_arrived()
  row = each(0..5)
  var undone = copy voyage
  for _ in row..5 { undone.undo() }
  voyage.go_back(row)
  expect voyage == before[row] and voyage == undone
}
