// What's saved, and saves that fail, are damaged or come from earlier versions. The first canal's
// par is 11, and its reservoir holds 51.
import test_tabs { css, open_tab, role }
import ./helpers {
  bests, choose, drop_button, figures, is_warned, levels, logged, play, stars, tally,
}
import ./save_helpers {
  Saved, open_with, otter_holt_begun, progress_key, reckoning_key, save_elsewhere,
}

with test_tabs

test "a reload resumes the voyage, without the words that were undone" {
  tab = open_tab("/")
  choose(tab, "Heron Stairs")
  for word in ["melon", "felon", "begin"] { play(tab, word) }
  tab.click("Undo")
  tab.reload()
  expect logged(tab) == ["MELON", "FELON"] and figures(tab) == "5 32 17"
}

test "only a finished voyage sets a best, and a worse one doesn't replace it" {
  set_time_limit(120s)
  tab = open_tab("/")
  for route in [["decaf", "abbot"], ["field", "faced", "cabal"], ["decaf", "abbot"]] {
    for word in route { play(tab, word) }
    tab.click("Try again")
  }

  play(tab, "decaf")
  expect bests(tab) == ["best 30"] and tally(tab) == "2 of 36 stars"
  tab.click("Canals")
  expect stars(tab, "[aria-current=true]") == "2 of 3 stars"
}

// Players already have saves in this form.
test "a save has just this text, but for its time, and the page opens from it" {
  set_time_limit(120s)
  at = "2027-01-09T01:33:16.474Z"
  text = `{"progress":{"current":"otter_holt","words":{"first_lift":["DECAF","CABAL"],"otter_holt":["POWER"]},"bests":{"first_lift":{"spent":11,"stars":3}}},"at":"2027-01-09T01:33:16.474Z","plays":{"first_lift":3,"otter_holt":1}}`
  tab = open_tab("/")
  play(tab, "camel")
  tab.click("Undo")
  for word in ["decaf", "cabal"] { play(tab, word) }
  choose(tab, "Otter Holt")
  play(tab, "power")
  written = tab.stored(:unsent, progress_key) else ""
  save = json.try_decode<Save>(written) else panic("the save can't be read")
  expect written == text.replace(at, "{save.at}")

  other = open_tab("/", browser: "another")
  other.store(:unsent, progress_key, text, is_heard: false)
  other.reload()
  expect other.is_visible("Otter Holt") and figures(other) == "4 38 10"
  expect bests(other) == ["best 11"]
}

test "a best that couldn't be saved is reported, and is saved once there's room" {
  set_time_limit(120s)
  tab = open_tab("/")
  tab.set_storage_full(true)
  for word in ["decaf", "cabal"] { play(tab, word) }
  expect tab.has_text(role(:alert), "couldn't be saved") and tab.is_visible("A perfect passage!")
  tab.set_storage_full(false)
  tab.click("Next canal")
  tab.reload()
  expect bests(tab) == ["best 11"]
}

test "once there's room, the next move is saved, and so is what another tab saved meanwhile" {
  set_time_limit(120s)
  first = open_tab("/")
  second = open_tab("/")
  play(first, "camel")
  first.set_storage_full(true)
  play(first, "decaf")
  expect is_warned(first)
  first.click("Dismiss")
  first.set_storage_full(false)
  choose(second, "Otter Holt")
  play(second, "power")
  play(first, "cabal")
  expect not is_warned(first)
  first.click("Drop")
  expect not is_warned(first)
  for tab in [first, second] { tab.reload() }
  expect logged(first) == ["DECAF", "CABAL"] and stars(first, ".award") == "3 of 3 stars"
  expect bests(first) == ["best 11"]
  choose(second, "Otter Holt")
  expect logged(second) == ["POWER"] and figures(second) == "4 38 10"
}

test "a new best brings the notice again, and is saved later though its voyage has gone" {
  set_time_limit(120s)
  first = open_tab("/")
  second = open_tab("/")
  play(first, "camel")
  first.set_storage_full(true)
  play(first, "decaf")
  first.click("Dismiss")
  expect not is_warned(first)
  play(first, "cabal")
  expect is_warned(first) and figures(first) == "15 36 11 15"
  first.click("Try again")
  first.set_storage_full(false)
  choose(second, "Otter Holt")
  play(first, "decaf")
  expect not is_warned(first)
  first.reload()
  expect logged(first) == ["DECAF"] and figures(first) == "5 46 11" and bests(first) == ["best 15"]
}

test "each drop that makes a new best brings the notice again, but Try again doesn't" {
  set_time_limit(120s)
  tab = open_tab("/")
  tab.set_storage_full(true)
  for word in ["candy", "decaf", "beach", "cabal"] { play(tab, word) }
  tab.click("Dismiss")
  for (row, expected) in [(1, "15 36 11 15"), (2, "11 40 11 11")] {
    expect not is_warned(tab)
    tab.click(drop_button(row))
    expect figures(tab) == expected and is_warned(tab)
    tab.click("Dismiss")
  }

  tab.click("Try again")
  expect not is_warned(tab)
  tab.set_storage_full(false)
  tab.click("Undo")
  tab.reload()
  expect tab.is_visible("First Lift") and logged(tab) == ["DECAF", "CABAL"]
  expect bests(tab) == ["best 11"]
}

test "if two tabs changed one canal, the words that are saved later stand, with the lower best" {
  set_time_limit(120s)
  first = open_tab("/")
  second = open_tab("/")
  first.set_storage_full(true)
  for word in ["camel", "decaf"] { play(first, word) }
  first.set_storage_full(false)
  for word in ["decaf", "cabal"] { play(second, word) }
  play(first, "cabal")
  expect logged(second) == ["CAMEL", "DECAF", "CABAL"]
  first.reload()
  expect logged(first) == ["CAMEL", "DECAF", "CABAL"] and bests(first) == ["best 11"]
}

test "opening a canal with no room changes none of its words, and doesn't hide another tab's" {
  set_time_limit(120s)
  first = open_tab("/")
  second = open_tab("/")
  first.set_storage_full(true)
  choose(first, "Otter Holt")
  first.set_storage_full(false)
  choose(second, "Otter Holt")
  play(second, "power")
  expect logged(first) == ["POWER"]
  choose(first, "First Lift")
  expect logged(second) == ["POWER"] and not is_warned(first)
}

test "there's one notice for the switch and the words, and it can be dismissed over a dialog" {
  tab = open_tab("/")
  tab.set_storage_full(true)
  tab.click("Reckoning")
  expect is_warned(tab)
  play(tab, "decaf")
  expect is_warned(tab)
  tab.click("Canals")
  tab.click("Dismiss")
  expect not is_warned(tab) and tab.is_visible("Choose a canal")
}

test "saved words that break the rules are dropped, and damaged saves start afresh" {
  tab = open_tab("/")
  save_elsewhere(tab, Saved { current: "gone", words: [("first_lift", "decaf lllll cabal")] })
  tab.reload()
  expect logged(tab) == ["DECAF"]
  tab.store(:unsent, progress_key, "not json")
  tab.reload()
  expect levels(tab) == "JCANALR"
}

test "a save that can't be read is set aside before it's replaced" {
  tab = open_tab("/")
  tab.store(:unsent, progress_key, "not json")
  play(tab, "decaf")
  expect tab.stored(:unsent, "{progress_key}.unread") == "not json"
}

test "an earlier version's canal, words, best and switch are kept, and what's undone stays undone" {
  set_time_limit(120s)
  tab = open_with(otter_holt_begun)
  tab.store(:local, reckoning_key, "true")
  tab.reload()
  expect logged(tab) == ["POWER"] and figures(tab) == "4 38 10 14"
  expect tab.stored(:unsent, progress_key) is none
  expect tally(tab) == "3 of 36 stars" and bests(tab) == ["best 11"]
  tab.click("Undo")
  tab.reload()
  expect tab.is_visible("Otter Holt") and logged(tab).is_empty() and bests(tab) == ["best 11"]
  choose(tab, "First Lift")
  expect logged(tab) == ["DECAF", "CABAL"]
}

test "an earlier version's save is kept while there's no room for a new one" {
  set_time_limit(120s)
  tab = open_with(otter_holt_begun)
  tab.set_storage_full(true)
  play(tab, "begin")
  expect is_warned(tab) and logged(tab) == ["POWER", "BEGIN"]
  tab.reload()
  expect logged(tab) == ["POWER"] and bests(tab) == ["best 11"]
}

test "a best is kept from a tab that still runs an earlier version" {
  tab = open_tab("/")
  play(tab, "camel")
  tab.store(:local, progress_key, otter_holt_begun.text())
  expect logged(tab) == ["CAMEL"] and bests(tab) == ["best 11"]
}
