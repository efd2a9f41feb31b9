import ./canal { river }
import ./lexicon { known, words }

fn chart_of(canal: Canal) -> Chart { Chart.survey(canal, words) else panic("no way through") }

test "the cheapest route can take five words" {
  // The river is at O and the summit at V. The route is MELON, FELON, BEGIN, BEBOP, ABBOT.
  chart =
    chart_of(Canal { river_level: 14, first_word: known("heron"), summit_level: 21, posted: 2 })
  expect chart.par() == 5 + 0 + 0 + 8 + 4
  expect chart.best_word(known("heron"), river) == known("melon")
  expect chart.water_needed(known("bebop"), 5) == 4
  expect chart.water_needed(known("abbot"), summit) == 0
}

test "there's no chart if some gate can't be opened" {
  flight = Canal { river_level: 0, first_word: known("canal"), summit_level: 25, posted: 1 }
  expect Chart.survey(flight, []) is none
  expect Chart.survey(flight, [known("abbey")]) is none
  expect Chart.survey(flight, [known("abbey"), known("added")]) is not none
}

// Tries every listed word from every position until nothing gets cheaper, wasted words included.
fn slow_par(canal: Canal, listed: [Word]) -> Int? {
  var least = Map<(Word, Int), Int>(), pending: List<(Word, Int)> = [(canal.first_word, 0)]
  least[(canal.first_word, 0)] = 0
  while pending.pop() is some((from, barge)) {
    spent = least.get((from, barge)) else panic("a pending position has no cost")
    for word in listed {
      flight = [canal.river_level] + word.levels[..] + [canal.summit_level]
      var stop = barge, total = spent
      while stop < 6 and (flight[stop] - flight[stop + 1]).abs() <= canal.posted { stop += 1 }
      for i in 0..5 { total += max(word.levels[i] - from.levels[i], 0) }
      if total < (least.get((word, stop)) else Int.max_value()) {
        least[(word, stop)] = total
        pending.push((word, stop))
      }
    }
  }

  listed.filter_map(word => least.get((word, 6))).min()
}

test "the chart agrees with a plain search" (canal: Canal, others: List<Word>) {
  // The first word is always a listed one, and the plain search has to play it to use its gates.
  listed = [canal.first_word] + others
  expect Chart.survey(canal, listed).map(chart => chart.par()) == slow_par(canal, listed)
}
