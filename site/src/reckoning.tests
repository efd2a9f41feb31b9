import ./canal { Canal }
import ./plain_search { slow_water_needed }
import ./samples { sailed }
import ./word { Word }

fn reckoned(id: Str, texts: Str) -> (Int, List<Int>) {
  session = sailed(texts, id: id)
  (session.forecast(), session.wastes())
}

// HEDGE wastes more than it draws on Otter Holt, and CEDED's forecast is more than the reservoir.
test reckoned {
  "otter_holt", ""                        => (10, [])
  "otter_holt", "hedge"                   => (17, [7])
  "otter_holt", "hedge abbey"             => (22, [7, 5])
  "otter_holt", "begin befit"             => (10, [0, 0])
  "first_lift", "faced beach bagel"       => (27, [4, 6, 6])
  "first_lift", "banal cabal banal faced" => (29, [1, 1, 12, 4])
  "high_peaks", "ceded"                   => (36, [13])
  "2027-01-07", "medic ceded abbey"       => (29, [0, 0, 0])
}

test "each forecast and waste agrees with a plain search" (
  canal: Canal,
  others: List<Word>,
  picks: List<u8>,
  spare: u8,
) {
  listed = [canal.first_word] + others
  chart = Chart.survey(canal, listed) else return
  var voyage = pilot.launch(chart, spare), rises = List<Int>()
  var before = slow_water_needed(canal, listed, canal.first_word, 0) else panic("no way through")
  expect forecast(chart, voyage) == before
  for pick in picks {
    word = listed[Int(pick) % listed.size]
    voyage.play(word, listed) catch _ { continue }
    needed = slow_water_needed(canal, listed, word, voyage.barge()) else panic("no way through")
    rises.push(voyage.spent() + needed - before)
    before = voyage.spent() + needed
    expect forecast(chart, voyage) == before and wastes(chart, voyage) == rises
  }
}

test worst_row {
  []        => none
  [0, 0]    => none
  [7, 5]    => 0
  [4, 6, 6] => 1
  [0, 0, 1] => 2
}
