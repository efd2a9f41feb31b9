// The first canal begins at CANAL. Its par is 11, and it has 40 to spare.
import test_tabs { css, open_tab, wait }
import ./helpers {
  barge_is_at, bests, choose, draft, figures, levels, logged, play, remark, stars, wasted,
}
import ./save_helpers { Saved, on_first_lift, open_with, save_elsewhere }

with test_tabs

test "a voyage on par is called perfect" {
  tab = open_tab("/")
  for word in ["decaf", "cabal"] { play(tab, word) }
  expect tab.is_visible("A perfect passage!") and stars(tab, ".award") == "3 of 3 stars"
  expect tab.is_visible("2 words and 11 steps of water. No route uses less.")
}

test "a voyage at the very limit for three stars gets them, but isn't called perfect" {
  tab = open_tab("/")

  // From DECAF, the last two letters of CABIN each rise by 8.
  for word in ["decaf", "cabin"] { play(tab, word) }
  expect tab.is_visible("You reached the summit!") and stars(tab, ".award") == "3 of 3 stars"
  expect tab.is_visible("2 words and 21 steps of water, 10 over par.")
}

test "a finished canal shows its verdict at once, even if another's barge was sailing" {
  set_time_limit(120s)
  tab = open_tab("/")
  for word in ["decaf", "cabal"] { play(tab, word) }
  tab.click("Next canal")
  tab.type("Next word", "decaf")
  tab.click("Set levels")
  choose(tab, "First Lift")
  expect tab.is_visible("A perfect passage!") and tab.count(css(".pouring")) == 0
}

test "a dearer voyage gets fewer stars, and can be compared with the cheapest" {
  tab = open_tab("/")
  expect tab.texts(css(".targets li")) == ["up to 21", "up to 31", "up to 51"]
  for word in ["decaf", "abbot"] { play(tab, word) }
  expect tab.is_visible("You reached the summit!") and stars(tab, ".award") == "1 of 3 stars"
  expect tab.is_visible("2 words and 33 steps of water, 22 over par.")
  expect tab.texts(css(".missed")) == ["up to 21", "up to 31"]
  expect tab.count(css(".cheapest")) == 0
  tab.click("Show a cheapest route")
  expect tab.texts(css(".cheapest .letters")) == ["DECAF", "CABAL"]
  expect tab.texts(css(".cheapest .drawn")) == ["5", "6"]
  tab.click("Copy result")
  expect tab.copied()
    == "Alphabet Canal Locks: First Lift ★☆☆\n2 words and 33 steps of water, 22 over par.\nWaste by word: 0, 22"
  tab.click("Try again")
  expect levels(tab) == "JCANALR" and tab.is_focused("Next word")
}

test "the verdict waits for the barge, and nothing more can be played meanwhile" {
  tab = open_tab("/")
  play(tab, "decaf")
  tab.type("Next word", "cabal")
  tab.click("Set levels")
  expect tab.texts(css(".pouring text")) == ["+6"]
  tab.type("Next word", "trust")
  tab.click("Set levels")
  expect draft(tab) == "" and remark(tab) == "The last gate is open."
  wait(2s)
  expect tab.is_visible("A perfect passage!") and figures(tab) == "11 40 11 11"
  expect tab.count(css(".pouring")) == 0
  tab.click("Undo")
  expect levels(tab) == "JDECAFR" and tab.is_focused("Next word")
}

test "asking for one canal's cheapest route doesn't give away another's" {
  set_time_limit(120s)
  tab = open_tab("/")
  for word in ["decaf", "abbot"] { play(tab, word) }
  choose(tab, "Otter Holt")
  for word in ["begin", "befit"] { play(tab, word) }
  tab.click("Show a cheapest route")
  choose(tab, "First Lift")
  expect tab.is_visible("You reached the summit!") and tab.count(css(".cheapest")) == 0
}

test "a star isn't struck out until its limit has been passed" {
  tab = open_tab("/")

  // From CANAL, KEDGE draws 8 + 4 + 6, and then the first letter rises a step at a time.
  for word in ["kedge", "ledge", "kedge", "ledge", "kedge", "ledge"] { play(tab, word) }
  expect figures(tab) == "21 30 11" and tab.count(css(".missed")) == 0
  for word in ["kedge", "ledge"] { play(tab, word) }
  expect tab.texts(css(".missed")) == ["up to 21"]
}

test "over par, the verdict names the worst word, and a retry from it can finish on par" {
  set_time_limit(120s)
  tab = open_with(Saved { current: "otter_holt" })
  play(tab, "hedge")
  expect figures(tab) == "2 40 10" and wasted(tab) == ""
  play(tab, "abbey")
  expect figures(tab) == "22 20 10 22" and wasted(tab) == "wastes 7, wastes 5"
  expect stars(tab, ".award") == "2 of 3 stars" and tab.is_visible("HEDGE wasted the most: 7.")
  tab.click("Copy result")
  expect (tab.copied() else "").lines() == [
    "Alphabet Canal Locks: Otter Holt ★★☆",
    "2 words and 22 steps of water, 12 over par.",
    "Waste by word: 7, 5",
  ]

  tab.click("Retry from HEDGE")
  expect levels(tab) == "GOTTERY" and logged(tab).is_empty() and figures(tab) == "0 42 10"
  expect tab.is_focused("Next word")
  expect bests(tab) == ["best 22"]

  for word in ["begin", "befit"] { play(tab, word) }
  expect figures(tab) == "10 32 10 10" and wasted(tab) == "no waste, no waste"
  expect tab.texts(css(".verdict p")) == ["2 words and 10 steps of water. No route uses less."]
  expect tab.texts(css(".choices button"))
    == ["Next canal", "Show a cheapest route", "Try again", "Copy result"]
  tab.click("Copy result")
  expect (tab.copied() else "").ends_with("\nWaste by word: 0, 0")
}

test "a retry from a voyage's only word leaves nothing to undo, and keeps the best" {
  tab = open_tab("/")
  play(tab, "films")
  expect stars(tab, ".award") == "2 of 3 stars"
  expect tab.texts(css(".verdict p"))
    == ["1 word and 30 steps of water, 19 over par.", "FILMS wasted the most: 19."]
  tab.click("Retry from FILMS")
  expect logged(tab).is_empty() and tab.is_disabled("Undo") and bests(tab) == ["best 30"]
}

test "of two words that wasted as much, the retry is from the earlier" {
  set_time_limit(120s)
  tab = open_tab("/")
  for word in ["faced", "beach", "bagel"] { play(tab, word) }
  expect wasted(tab) == "wastes 4, wastes 6, wastes 6" and figures(tab) == "27 24 11 27"
  expect tab.is_visible("BEACH wasted the most: 6.")
  tab.click("Retry from BEACH")
  expect logged(tab) == ["FACED"] and figures(tab) == "7 44 11" and barge_is_at(tab, 770, 390)
  play(tab, "cabal")
  expect wasted(tab) == "wastes 4, no waste" and stars(tab, ".award") == "3 of 3 stars"
  expect bests(tab) == ["best 15"]
}

test "a word that was played twice is retried from the row where it wasted the most" {
  tab = open_with(on_first_lift("BANAL CABAL BANAL FACED CABAL"))
  expect tab.is_visible("BANAL wasted the most: 12.")
  tab.click("Retry from BANAL")
  expect logged(tab) == ["BANAL", "CABAL"]
}

test "a verdict over par gives way to another tab's shorter voyage" {
  tab = open_with(on_first_lift("BANAL CABAL BANAL FACED CABAL"))
  save_elsewhere(tab, on_first_lift("DECAF ABBOT"))
  expect tab.is_visible("ABBOT wasted the most: 22.") and tab.is_visible("Retry from ABBOT")
  save_elsewhere(tab, on_first_lift(""))
  expect tab.count(css(".verdict")) == 0 and figures(tab) == "0 51 11"
}
