import ./canal { Canal }
import ./lexicon { known }
import ./word { levels_in }

// The barge waits at the first gate that the word leaves shut.
fn told(river: Str, word: Str, summit: Str) -> Text {
  flight = Canal {
    river_level: levels_in(river)[0],
    first_word: known(word),
    summit_level: levels_in(summit)[0],
    posted: 2,
  }

  on_position(Voyage(flight, 0)).text.replace("To open the next gate, spell a word ", "")
}

test told {
  "M", "aaaaa", "V" => "that starts with a letter from K to O."
  "B", "mmmmm", "V" => "that starts with a letter from A to D."
  "M", "maaaa", "V" => "whose 1st and 2nd letters are at most 2 apart."
  "M", "mmaaa", "V" => "whose 2nd and 3rd letters are at most 2 apart."
  "M", "mmmaa", "V" => "whose 3rd and 4th letters are at most 2 apart."
  "M", "mmmma", "V" => "whose 4th and 5th letters are at most 2 apart."
  "M", "mmmmm", "V" => "that ends with a letter from T to X."
  "M", "mmmmm", "Y" => "that ends with a letter from W to Z."
  "M", "mmmmm", "O" => "The last gate is open."
}

// The river is at C and the summit at T, and there are 30 steps of water.
fn verdict(text: Str) -> (Tone, Text) {
  flight = Canal { river_level: 2, first_word: known("water"), summit_level: 19, posted: 3 }
  chart = Chart.survey(flight, lexicon.words) else panic("no way through")
  said = on_word(chart, Voyage(flight, 30), known(text))
  (said.tone, said.text)
}

test verdict {
  "faded" => (:good, "FADED draws no water, and takes the barge to chamber 1.")
  "first" => (:good, "FIRST draws 24, and takes the barge to chamber 2.")
  "later" => (:bad, "LATER draws no water, and the barge's gate stays shut.")
  "mouth" => (:bad, "MOUTH draws 30, and leaves the barge stranded.")
  "trust" => (:bad, "TRUST needs 34, and the reservoir has only 30.")
  "water" => (:bad, "The chambers are already at WATER.")
  "aaaaa" => (:bad, "AAAAA isn't in the word list.")
}
