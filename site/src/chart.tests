import ./canal { river }
import ./helpers { slow_water_needed }
import ./lexicon { known, words }

fn chart_of(canal: Canal) -> Chart { Chart.survey(canal, words) else panic("no way through") }

test "the cheapest route can take five words" {
  // The river is at O and the summit at V. The route is MELON, FELON, BEGIN, BEBOP, ABBOT.
  chart =
    chart_of(Canal { river_level: 14, first_word: known("heron"), summit_level: 21, posted: 2 })
  expect chart.par() == 5 + 0 + 0 + 8 + 4
  expect chart.best_word(known("heron"), river) == known("melon")
  expect chart.water_needed(known("bebop"), 5) == 4
  expect chart.water_needed(known("abbot"), summit) == 0
}

test "there's no chart if some gate can't be opened" {
  flight = Canal { river_level: 0, first_word: known("canal"), summit_level: 25, posted: 1 }
  expect Chart.survey(flight, []) is none
  expect Chart.survey(flight, [known("abbey")]) is none
  expect Chart.survey(flight, [known("abbey"), known("added")]) is not none
}

test "the chart agrees with a plain search" (canal: Canal, others: List<Word>) {
  // The first word is always a listed one, and the plain search has to play it to use its gates.
  listed = [canal.first_word] + others
  expect Chart.survey(canal, listed).map(chart => chart.par())
    == slow_water_needed(canal, listed, canal.first_word, river)
}
