import test_tabs { css, open_tab, role, wait }
import ./helpers { choose, draft, figures, levels, logged, play, stars }
import ./save_helpers { Saved, save_elsewhere, progress_key }

with test_tabs

test "a canal is chosen from the list, and each keeps its own voyage" {
  set_time_limit(120s)
  tab = open_tab("/")
  play(tab, "decaf")
  tab.click("Canals")
  expect tab.texts(css(".canals .terms"))[9] == "O up to V, gates ≤2"
  bars = List.filled_by(
    7,
    i => tab.attribute(css(`[aria-label="Heron Stairs"] > svg > :nth-child(` + "{i + 1})"), "y")
      else "",
  )
  expect bars == ["13", "20", "23", "10", "13", "14", "6"]
  tab.click("Heron Stairs")
  expect levels(tab) == "OHERONV" and figures(tab) == "0 37 17" and tab.is_focused("Next word")
  play(tab, "melon")
  choose(tab, "First Lift")
  expect logged(tab) == ["DECAF"] and figures(tab) == "5 46 11"
}

test "a reload resumes the voyage, without the words that were undone" {
  tab = open_tab("/")
  choose(tab, "Heron Stairs")
  for word in ["melon", "felon", "begin"] { play(tab, word) }
  tab.click("Undo")
  tab.reload()
  expect logged(tab) == ["MELON", "FELON"] and figures(tab) == "5 32 17"
}

test "only a finished voyage sets a best, and a worse one doesn't replace it" {
  set_time_limit(120s)
  tab = open_tab("/")
  for route in [["decaf", "abbot"], ["field", "faced", "cabal"], ["decaf", "abbot"]] {
    for word in route { play(tab, word) }
    tab.click("Try again")
  }

  play(tab, "decaf")
  tab.click("Canals")
  expect tab.texts(css(".best")) == ["best 30"] and tab.is_visible("2 of 36 stars")
  expect stars(tab, "[aria-current=true]") == "2 of 3 stars"
}

test "the finish leads on to the next canal, until the last" {
  set_time_limit(120s)
  tab = open_tab("/")
  for word in ["decaf", "cabal"] { play(tab, word) }
  tab.click("Next canal")
  expect levels(tab) == "CREEDSX"
  choose(tab, "High Peaks")
  for word in ["decks", "beefs", "beers", "affix"] { play(tab, word) }
  expect tab.is_visible("A perfect passage!") and not tab.is_visible("Next canal")
}

test "two tabs keep each other's bests" {
  set_time_limit(120s)
  first = open_tab("/")
  second = open_tab("/")
  choose(second, "Otter Holt")
  play(first, "decaf")
  play(second, "begin")
  play(first, "cabal")
  play(second, "befit")
  first.click("Canals")
  expect first.texts(css(".best")) == ["best 11", "best 10"]
}

test "Undo in a tab that was left open takes back one word, and not another tab's whole voyage" {
  set_time_limit(120s)
  first = open_tab("/")
  play(first, "barge")
  second = open_tab("/")
  for word in ["field", "faced", "cabal"] { play(second, word) }
  first.click("Undo")
  second.reload()
  expect logged(second) == ["BARGE", "FIELD", "FACED"]
}

test "a save that doesn't change this canal's words leaves its voyage and its draft alone" {
  tab = open_tab("/")
  play(tab, "decaf")
  tab.type("Next word", "cab")
  save_elsewhere(tab, Saved {
    current: "otter_holt",
    words: [("first_lift", "DECAF"), ("otter_holt", "BEGIN")],
  })

  expect logged(tab) == ["DECAF"] and draft(tab) == "CAB"
  others: List<Text?> = ["not json", none]
  for saved in others {
    tab.store(:unsent, progress_key, saved)
    expect logged(tab) == ["DECAF"] and draft(tab) == "CAB"
  }
}

test "saved words that break the rules are dropped, and damaged saves start afresh" {
  tab = open_tab("/")
  save_elsewhere(tab, Saved { current: "gone", words: [("first_lift", "decaf lllll cabal")] })
  tab.reload()
  expect logged(tab) == ["DECAF"]
  tab.store(:unsent, progress_key, "not json")
  tab.reload()
  expect levels(tab) == "JCANALR"
}

test "a best that couldn't be saved is reported, and is saved once there's room" {
  set_time_limit(120s)
  tab = open_tab("/")
  tab.set_storage_full(true)
  for word in ["decaf", "cabal"] { play(tab, word) }
  expect tab.has_text(role(:alert), "couldn't be saved") and tab.is_visible("A perfect passage!")
  tab.set_storage_full(false)
  tab.click("Next canal")
  tab.reload()
  tab.click("Canals")
  expect tab.texts(css(".best")) == ["best 11"]
}

test "there's a new canal each day, and one that was begun outlasts its day" {
  tab = open_tab("/")
  tab.click("Canals")
  title = tab.texts(css(".today b"))
  tab.click(css(".today button"))
  begun = levels(tab)
  expect tab.texts(css(".briefing h2")) == title and begun != "JCANALR"
  wait(24h)
  tab.reload()
  expect levels(tab) == begun
  tab.click("Canals")
  expect tab.texts(css(".today b")) != title
}
