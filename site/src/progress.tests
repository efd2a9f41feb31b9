import ./atlas
import ./samples { sailed }

// The first canal's par is 11. Three stars go up to 21, and two up to 31.
test "a best is the water and the stars of the cheapest voyage that arrived" {
  var progress = Progress()
  progress.record(sailed("decaf"))
  expect progress.bests.is_empty()
  progress.record(sailed("decaf abbot"))
  expect progress.bests.get("first_lift") == Best { spent: 33, stars: 1 }
  progress.record(sailed("field faced cabal"))
  expect progress.bests.get("first_lift") == Best { spent: 30, stars: 2 }
  progress.record(sailed("decaf abbot"))
  progress.record(sailed(""))
  expect progress.bests.get("first_lift") == Best { spent: 30, stars: 2 }
}

// Players already have saves in this form.
test "what's saved keeps its form" {
  text = `{"current":"first_lift","words":{"first_lift":["DECAF","CABAL"]},"bests":{"first_lift":{"spent":11,"stars":3}}}`
  var progress = Progress()
  progress.record(sailed("decaf cabal"))
  expect json.encode(progress) == text and json.try_decode<Progress>(text) == progress
}

fn resumed_from(texts: List<Text>) -> List<Text> {
  progress = Progress { words: Map.of(["first_lift"], id => (id, texts)) }
  progress.resume(atlas.tour[0]).voyage.moves.map(move => move.word.text())
}

// After the first two, the word that ends each is misspelled, unlisted, already set, too dear or
// after the summit.
test resumed_from {
  []                          => []
  ["barge", "DECAF", "barge"] => ["BARGE", "DECAF", "BARGE"]
  ["decaf", "cab", "cabal"]   => ["DECAF"]
  ["decaf", "aaaal", "cabal"] => ["DECAF"]
  ["decaf", "decaf", "cabal"] => ["DECAF"]
  ["trust", "decaf"]          => []
  ["decaf", "cabal", "barge"] => ["DECAF", "CABAL"]
}

test "one canal's words aren't resumed on another" {
  var progress = Progress()
  progress.record(sailed("decaf"))
  expect progress.resume(atlas.tour[0]).voyage.moves.size == 1
  expect progress.resume(atlas.tour[1]).voyage.moves.is_empty()
}
