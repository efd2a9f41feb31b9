// Saves that this tab didn't make: another tab's, and the one that a killed browser gets back.
import test_tabs { css, open_tab }
import ./helpers { bests, choose, draft, logged, play }
import ./save_helpers { Saved, on_first_lift, otter_holt_begun, progress_key, save_elsewhere }

with test_tabs

test "two tabs keep each other's bests" {
  set_time_limit(120s)
  first = open_tab("/")
  second = open_tab("/")
  choose(second, "Otter Holt")
  play(first, "decaf")
  play(second, "begin")
  play(first, "cabal")
  play(second, "befit")
  expect bests(first) == ["best 11", "best 10"]
}

test "Undo in a tab that was left open takes back one word, and not another tab's whole voyage" {
  set_time_limit(120s)
  first = open_tab("/")
  play(first, "barge")
  second = open_tab("/")
  for word in ["field", "faced", "cabal"] { play(second, word) }
  first.click("Undo")
  second.reload()
  expect logged(second) == ["BARGE", "FIELD", "FACED"]
}

test "a save that doesn't change this canal's words leaves its voyage and its draft alone" {
  tab = open_tab("/")
  play(tab, "decaf")
  tab.type("Next word", "cab")
  save_elsewhere(tab, Saved {
    current: "otter_holt",
    words: [("first_lift", "DECAF"), ("otter_holt", "BEGIN")],
  })

  expect logged(tab) == ["DECAF"] and draft(tab) == "CAB"
  others: List<Text?> = ["not json", none]
  for saved in others {
    tab.store(:unsent, progress_key, saved)
    expect logged(tab) == ["DECAF"] and draft(tab) == "CAB"
  }
}

// test/killed.py has the real thing.
test "a save from before the page opened brings its canal back, but another tab's doesn't" {
  (day, title) = each(("2027-02-28", "Otter Holt"), ("2027-03-02", "First Lift"))
  tab = open_tab("/")
  save_elsewhere(tab, otter_holt_begun, day: day)
  expect tab.texts(css(".briefing h2")) == [title]
}

test "a save from before the page opened doesn't take a player from a canal that they've begun on" {
  tab = open_tab("/")
  play(tab, "camel")
  save_elsewhere(tab, otter_holt_begun, day: "2027-02-28")
  expect tab.texts(css(".briefing h2")) == ["First Lift"]
}

test "nor does it leave a canal on which the page has taken up another tab's words" {
  tab = open_tab("/")
  save_elsewhere(tab, on_first_lift("CAMEL"))
  save_elsewhere(tab, otter_holt_begun, day: "2027-02-28")
  expect tab.texts(css(".briefing h2")) == ["First Lift"] and logged(tab) == ["DECAF", "CABAL"]
}
