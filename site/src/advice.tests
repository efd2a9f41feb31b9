import ./lexicon { known }
import ./samples { canal_of, chart_of, water_flight }

// The barge waits at the first gate that the word leaves shut.
fn told(river: Str, word: Str, summit: Str) -> Text {
  flight = canal_of(river, word, summit, 2)
  on_position(Voyage(flight, 0)).text.replace("To open the next gate, spell a word ", "")
}

test told {
  "M", "aaaaa", "V" => "that starts with a letter from K to O."
  "B", "mmmmm", "V" => "that starts with a letter from A to D."
  "M", "maaaa", "V" => "whose 1st and 2nd letters are at most 2 apart."
  "M", "mmaaa", "V" => "whose 2nd and 3rd letters are at most 2 apart."
  "M", "mmmaa", "V" => "whose 3rd and 4th letters are at most 2 apart."
  "M", "mmmma", "V" => "whose 4th and 5th letters are at most 2 apart."
  "M", "mmmmm", "V" => "that ends with a letter from T to X."
  "M", "mmmmm", "Y" => "that ends with a letter from W to Z."
  "M", "mmmmm", "O" => "The last gate is open."
}

// There are 30 steps of water.
fn verdict(text: Str) -> (Tone, Text) {
  said = on_word(chart_of(water_flight), Voyage(water_flight, 30), known(text))
  (said.tone, said.text)
}

test verdict {
  "faded" => (:good, "FADED draws no water, and takes the barge to chamber 1.")
  "first" => (:good, "FIRST draws 24, and takes the barge to chamber 2.")
  "later" => (:bad, "LATER draws no water, and the barge's gate stays shut.")
  "mouth" => (:bad, "MOUTH draws 30, and leaves the barge stranded.")
  "trust" => (:bad, "TRUST needs 34, and the reservoir has only 30.")
  "water" => (:bad, "The chambers are already at WATER.")
  "aaaaa" => (:bad, "AAAAA isn't in the word list.")
}
