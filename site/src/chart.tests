import ./canal { river }
import ./lexicon { known }
import ./plain_search { slow_water_needed }
import ./samples { canal_of, chart_of, heron_stairs }

test "the cheapest route can take five words" {
  // The route is MELON, FELON, BEGIN, BEBOP, ABBOT.
  chart = chart_of(heron_stairs)
  expect chart.par() == 5 + 0 + 0 + 8 + 4
  expect chart.best_word(known("heron"), river) == known("melon")
  expect chart.water_needed(known("bebop"), 5) == 4
  expect chart.water_needed(known("abbot"), summit) == 0
}

test "there's no chart if some gate can't be opened" {
  flight = canal_of("A", "CANAL", "Z", 1)
  expect Chart.survey(flight, []) is none
  expect Chart.survey(flight, [known("abbey")]) is none
  expect Chart.survey(flight, [known("abbey"), known("added")]) is not none
}

test "the chart agrees with a plain search" (canal: Canal, others: List<Word>) {
  // The first word is always a listed one, and the plain search has to play it to use its gates.
  listed = [canal.first_word] + others
  expect Chart.survey(canal, listed).map(chart => chart.par())
    == slow_water_needed(canal, listed, canal.first_word, river)
}
