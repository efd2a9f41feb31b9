import ./lexicon { known, words }
import ./samples { sailed, water_flight }

test "a voyage pays for what it raises, and sails as far as each word allows" {
  var voyage = Voyage(water_flight, 40)
  voyage.play(known("first"), words)
  expect voyage.barge() == 2 and voyage.spent() == 8 + 14 + 2
  voyage.play(known("abbey"), words)
  expect voyage.barge() == 4 and voyage.spent() == 24 + 5
  expect voyage.play(known("first"), words) fails Refusal.too_thirsty
  voyage.play(known("added"), words)
  expect voyage.barge() == 5 and voyage.water_left() == 40 - 29 - 4
}

test "a word may take the very last of the water, but no more" {
  var exact = Voyage(water_flight, 24), short = Voyage(water_flight, 23)
  exact.play(known("first"), words)
  expect exact.water_left() == 0
  expect short.play(known("first"), words) fails Refusal.too_thirsty
}

test "lowering is free even from an empty reservoir, and refunds nothing" {
  var voyage = Voyage(water_flight, 0)
  voyage.play(known("faded"), words)
  expect voyage.water_left() == 0 and voyage.barge() == 1
}

test "a word has to be listed and new, and nothing is played after the summit" {
  var voyage = Voyage(water_flight, 99)
  expect voyage.play(known("aaaaa"), words) fails Refusal.unlisted
  expect voyage.play(known("water"), words) fails Refusal.unchanged
  voyage.play(known("deeds"), words)
  voyage.play(known("first"), words)
  expect voyage.has_arrived()
  expect voyage.play(known("canal"), words) fails Refusal.arrived
}

test "undo puts everything back, and does nothing at the start" {
  var voyage = Voyage(water_flight, 40)
  voyage.play(known("first"), words)
  voyage.undo()
  expect voyage == Voyage(water_flight, 40)
  voyage.undo()
  expect voyage == Voyage(water_flight, 40)
}

test "going back gives the voyage from before that word, as that many undos do" {
  var voyage = Voyage(water_flight, 199), before = List<Voyage>()
  for text in ["faded", "water", "faded", "deeds", "first"] {
    before.push(voyage)
    voyage.play(known(text), words)
  }

  expect voyage.has_arrived()
  row = each(0..5)
  var undone = copy voyage
  for _ in row..5 { undone.undo() }
  voyage.go_back(row)
  expect voyage == before[row] and voyage == undone
}

test "after a drop, the next word draws what it raises from the word now before it" {
  // CAMEL draws 4 each time. Without it, FIELD draws 4 more, and BANAL draws 1 less.
  (texts, spent, shorter, spent_after) = each(
    ("camel", 4, "", 0),
    ("camel decaf", 9, "decaf", 5),
    ("camel field faced", 22, "field faced", 22),
    ("camel banal", 5, "banal", 0),
  )
  var voyage = sailed(texts).voyage
  expect voyage.spent() == spent
  voyage.drop_word(0)
  expect voyage == sailed(shorter).voyage and voyage.spent() == spent_after
}

test "a word that only put the levels back goes with the one that's dropped" {
  (texts, row, shorter) = each(
    ("camel canal", 0, ""),
    ("camel canal decaf", 0, "decaf"),
    ("faced faded faced faded faced", 1, "faced faded faced"),
    ("decaf beach decaf cabal", 1, "decaf cabal"),
  )
  var voyage = sailed(texts).voyage
  voyage.drop_word(row)
  expect voyage == sailed(shorter).voyage
}

// So few words that a voyage often comes back to one.
type Pick = Int where 0 <= it <= 3

test "a drop is the same as playing the other words afresh" (
  canal: Canal,
  others: [Word; 3],
  picks: List<Pick>,
) {
  listed = [canal.first_word] + others[..]
  var voyage = Voyage(canal, 400)
  for pick in picks {
    if voyage.refusal(listed[pick], listed) is none { voyage.play(listed[pick], listed) }
  }

  for row in 0..voyage.moves.size {
    if not voyage.got_nowhere(row) { continue }
    var dropped = copy voyage, afresh = Voyage(canal, 400)
    dropped.drop_word(row)
    for i, move in voyage.moves {
      if i != row and move.word != afresh.word() { afresh.play(move.word, listed) }
    }

    expect dropped == afresh
    expect dropped.barge() == voyage.barge() and dropped.spent() <= voyage.spent()
  }
}
