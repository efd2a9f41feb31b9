// Undo after Restart or Try again. The first canal's par is 11, and its reservoir holds 51.
import test_tabs { css, open_tab, wait }
import ./helpers { back_button, barge_is_at, bests, draft, figures, logged, play, stars }

with test_tabs

test "on a phone, Undo brings back what a slow second tap on Restart took" {
  set_time_limit(120s)
  tab = open_tab("/")
  other = open_tab("/")
  tab.resize(375, 667)
  for word in ["camel", "faced", "faded", "decaf"] { play(tab, word) }
  tab.tap(back_button(4))
  wait(600ms)
  tab.tap("Restart")
  expect logged(tab).is_empty() and logged(other).is_empty()
  for letter in ["D", "E"] { tab.tap(letter) }
  expect tab.is_enabled("Undo")
  tab.tap("Undo")
  for shown in [tab, other] {
    expect logged(shown) == ["CAMEL", "FACED", "FADED"] and figures(shown) == "8 43 11"
    expect barge_is_at(shown, 770, 390) and draft(shown) == ""
  }

  tab.tap("Undo")
  expect logged(tab) == ["CAMEL", "FACED"] and figures(tab) == "7 44 11"
}

test "Undo brings back a finish after Try again, but not after a word or a reload" {
  set_time_limit(120s)
  tab = open_tab("/")
  for word in ["candy", "decaf", "beach", "cabal"] { play(tab, word) }
  tab.click("Show a cheapest route")
  wait(800ms)
  tab.click("Try again")
  expect tab.is_enabled("Undo")
  tab.click("Undo")
  expect logged(tab) == ["CANDY", "DECAF", "BEACH", "CABAL"] and barge_is_at(tab, 910, 250)
  expect figures(tab) == "31 20 11 31" and stars(tab, ".award") == "2 of 3 stars"
  expect bests(tab) == ["best 31"]

  tab.click("Try again")
  play(tab, "decaf")
  tab.click("Undo")
  expect logged(tab).is_empty() and tab.is_disabled("Undo")
  play(tab, "decaf")
  tab.click("Restart")
  tab.reload()
  expect logged(tab).is_empty() and tab.is_disabled("Undo")
}
