// Saves that fail. The first canal's par is 11, and its reservoir holds 51.
import test_tabs { css, open_tab }
import ./helpers { bests, choose, figures, is_warned, logged, open_with, play, stars }

with test_tabs

test "once there's room, the next move is saved, and so is what another tab saved meanwhile" {
  set_time_limit(120s)
  first = open_tab("/")
  second = open_tab("/")
  play(first, "camel")
  first.set_storage_full(true)
  play(first, "decaf")
  expect is_warned(first)
  first.click("Dismiss")
  first.set_storage_full(false)
  choose(second, "Otter Holt")
  play(second, "power")
  play(first, "cabal")
  expect not is_warned(first)
  first.click("Drop")
  expect not is_warned(first)
  for tab in [first, second] { tab.reload() }
  expect logged(first) == ["DECAF", "CABAL"] and stars(first, ".award") == "3 of 3 stars"
  expect bests(first) == ["best 11"]
  choose(second, "Otter Holt")
  expect logged(second) == ["POWER"] and figures(second) == "4 38 10"
}

test "a new best brings the notice again, and is saved later though its voyage has gone" {
  set_time_limit(120s)
  first = open_tab("/")
  second = open_tab("/")
  play(first, "camel")
  first.set_storage_full(true)
  play(first, "decaf")
  first.click("Dismiss")
  expect not is_warned(first)
  play(first, "cabal")
  expect is_warned(first) and figures(first) == "15 36 11 15"
  first.click("Try again")
  first.set_storage_full(false)
  choose(second, "Otter Holt")
  play(first, "decaf")
  expect not is_warned(first)
  first.reload()
  expect logged(first) == ["DECAF"] and figures(first) == "5 46 11" and bests(first) == ["best 15"]
}

test "if two tabs changed one canal, the words that are saved later stand, with the lower best" {
  set_time_limit(120s)
  first = open_tab("/")
  second = open_tab("/")
  first.set_storage_full(true)
  for word in ["camel", "decaf"] { play(first, word) }
  first.set_storage_full(false)
  for word in ["decaf", "cabal"] { play(second, word) }
  play(first, "cabal")
  expect logged(second) == ["CAMEL", "DECAF", "CABAL"]
  first.reload()
  expect logged(first) == ["CAMEL", "DECAF", "CABAL"] and bests(first) == ["best 11"]
}

test "opening a canal with no room changes none of its words, and doesn't hide another tab's" {
  set_time_limit(120s)
  first = open_tab("/")
  second = open_tab("/")
  first.set_storage_full(true)
  choose(first, "Otter Holt")
  first.set_storage_full(false)
  choose(second, "Otter Holt")
  play(second, "power")
  expect logged(first) == ["POWER"]
  choose(first, "First Lift")
  expect logged(second) == ["POWER"] and not is_warned(first)
}

test "there's one notice for the switch and the words, and it can be dismissed over a dialog" {
  tab = open_tab("/")
  tab.set_storage_full(true)
  tab.click("Reckoning")
  expect is_warned(tab)
  play(tab, "decaf")
  expect is_warned(tab)
  tab.click("Canals")
  tab.click("Dismiss")
  expect not is_warned(tab) and tab.is_visible("Choose a canal")
}

test "a save that can't be read is set aside before it's replaced" {
  tab = open_with("not json")
  play(tab, "decaf")
  expect tab.stored(:local, "alphabet-canal-locks.unread") == "not json"
}
