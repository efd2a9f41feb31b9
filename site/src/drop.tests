// Dropping a word from the logbook. The first canal's par is 11, and its reservoir holds 51.
import test_tabs { css, open_tab, wait }
import ./helpers {
  Means, barge_is_at, bests, draft, drop_button, expect_rows_fit, figures, levels, logged, play,
  remark, stars, wasted,
}
import ./save_helpers { Saved, on_first_lift, open_with }

with test_tabs

test "Drop takes out just its word, by mouse, touch or keyboard, and typing goes straight on" {
  set_time_limit(120s)
  means = each(Means.all)
  tab = open_tab("/")
  for word in ["camel", "decaf"] { play(tab, word) }
  expect tab.texts(css(".drawn")) == ["4", "5"]
  expect tab.texts(css(".route li:nth-child(1) button")) == ["Drop", "Go back"]
  expect tab.texts(css(".route li:nth-child(2) button")) == ["Go back"]
  tab.type("Next word", "ca")
  match means {
    :click => tab.click("Drop")
    :tap => tab.tap("Drop")
    :enter | :space => {
      tab.focus("Reckoning")
      tab.press("tab")
      tab.press(means.name)
    }
  }

  expect logged(tab) == ["DECAF"] and barge_is_at(tab, 770, 370) and figures(tab) == "5 46 11"
  expect draft(tab) == "" and tab.is_focused("Next word")
  for pressed in ["c", "a", "b", "a", "l", "enter"] { tab.press(pressed) }
  wait(4s)
  expect tab.is_visible("A perfect passage!") and figures(tab) == "11 40 11 11"
}

test "a finish that's been made cheaper counts for stars, the best and the copied result" {
  set_time_limit(120s)
  tab = open_tab("/")
  for word in ["candy", "decaf", "beach", "cabal"] { play(tab, word) }
  expect stars(tab, ".award") == "2 of 3 stars" and bests(tab) == ["best 31"]
  tab.click(drop_button(1))
  expect barge_is_at(tab, 910, 250) and stars(tab, ".award") == "3 of 3 stars"
  expect tab.texts(css(".verdict p"))
    == ["3 words and 15 steps of water, 4 over par.", "BEACH wasted the most: 4."]
  expect bests(tab) == ["best 15"]
  tab.click(drop_button(2))
  expect tab.is_visible("A perfect passage!") and bests(tab) == ["best 11"]
  tab.click("Copy result")
  expect (tab.copied() else "").ends_with("\nWaste by word: 0, 0")
  tab.click("Show a cheapest route")
  expect tab.count(css(".cheapest li")) == 2 and not tab.is_visible("Drop")
}

test "a drop can refloat a stranded barge" {
  set_time_limit(120s)
  tab = open_with(Saved { current: "high_peaks" })
  for word in ["beets", "decks"] { play(tab, word) }
  expect tab.texts(css(".drawn")) == ["13", "2"] and figures(tab) == "15 20 23 36"
  expect remark(tab).starts_with("Stranded!") and barge_is_at(tab, 350, 380)
  tab.click(drop_button(1))
  expect remark(tab).starts_with("To open the next gate") and barge_is_at(tab, 350, 380)
  expect figures(tab) == "2 33 23" and wasted(tab) == ""
  tab.click("Hint")
  expect draft(tab).size == 1
}

test "a drop shows in another tab, outlasts a reload, and isn't brought back by Undo" {
  set_time_limit(120s)
  tab = open_with(Saved { current: "otter_holt" })
  other = open_tab("/")
  tab.click("Reckoning")
  for word in ["power", "begin", "beans"] { play(tab, word) }
  expect tab.texts(css(".drawn")) == ["4", "4", "10"] and figures(tab) == "18 24 10 21"
  tab.click(drop_button(1))
  for shown in [tab, other] {
    expect logged(shown) == ["BEGIN", "BEANS"] and figures(shown) == "14 28 10 17"
  }

  tab.reload()
  expect logged(tab) == ["BEGIN", "BEANS"] and figures(tab) == "14 28 10 17"
  tab.click(drop_button(2))
  expect levels(tab) == "GBEGINY" and figures(tab) == "4 38 10 10"
  tab.click("Undo")
  expect logged(tab).is_empty() and logged(other).is_empty()
}

test "a drop while the barge is sailing leaves it where it was bound" {
  set_time_limit(120s)
  tab = open_with(Saved { current: "high_peaks" })
  for word in ["teams", "decks"] { play(tab, word) }
  tab.type("Next word", "beefs")
  tab.click("Set levels")
  wait(900ms)
  expect barge_is_at(tab, 490, 380)
  tab.click(drop_button(1))
  expect logged(tab) == ["DECKS", "BEEFS"] and figures(tab) == "4 31 23"
  wait(4s)
  expect barge_is_at(tab, 630, 370)
}

test "a word that only put the levels back goes too, and a reload keeps the rest" {
  set_time_limit(120s)
  tab = open_with(on_first_lift("DECAF BEACH DECAF CABAL"))
  tab.click(drop_button(2))
  expect logged(tab) == ["DECAF", "CABAL"] and tab.is_visible("A perfect passage!")
  tab.reload()
  expect logged(tab) == ["DECAF", "CABAL"] and bests(tab) == ["best 11"]
}

test "the next row shows what it now raises, and a finish that's still dearer keeps the best" {
  set_time_limit(120s)
  tab = open_with(Saved {
    words: [("first_lift", "BARGE DECAF ABBOT")],
    bests: [("first_lift", 15, 3)],
  })

  expect tab.texts(css(".drawn")) == ["10", "7", "28"]
  tab.click("Drop")
  expect tab.texts(css(".drawn")) == ["5", "28"] and figures(tab) == "33 18 11 33"
  expect tab.texts(css(".route li:nth-child(1) .up")) == ["D", "E"] and bests(tab) == ["best 15"]
}

test "on a phone, a double click drops once, and the saved best is kept" {
  set_time_limit(120s)
  tab = open_with(Saved {
    current: "otter_holt",
    words: [("otter_holt", "OUTER OTHER BEGIN")],
    bests: [("otter_holt", 22, 2)],
  })

  tab.resize(375, 667)
  expect figures(tab) == "5 37 10"
  expect_rows_fit(tab, has_wastes: false)
  tab.double_click(drop_button(1))
  expect logged(tab) == ["OTHER", "BEGIN"] and figures(tab) == "4 38 10"
  expect tab.is_focused("Next word") and bests(tab) == ["best 22"]
}

// Each FADED takes the next FACED with it, which brings another FADED to its row. The logbook or
// the page may scroll too, and put some other control under the pointer.
test "a double click drops once, whatever has come under the pointer" {
  set_time_limit(120s)
  (width, height) = each((375, 667), (1280, 800))
  has_arrived = each(false, true)
  last = if has_arrived { "CABAL" } else { "CEDED" }
  tab = open_with(on_first_lift("FACED FADED ".repeat(12) + "FACED {last}"))
  tab.resize(width, height)
  for number in [20, 14, 12, 10, 8, 6, 4, 2] {
    before = logged(tab)
    tab.double_click(drop_button(number))
    expect logged(tab) == before[2..] and draft(tab) == "" and not tab.is_checked("Reckoning")
    tab.press("c")
    expect draft(tab) == if has_arrived { "" } else { "C" }
    wait(1s)
  }
}

test "on a phone, a drop far down the logbook brings the word back into sight" {
  set_time_limit(120s)
  tab = open_with(on_first_lift("FACED FADED ".repeat(6) + "CEDED"))
  tab.resize(375, 667)
  tab.hover(drop_button(13))
  expect tab.bounding_box("Next word").y < 0.0
  tab.click(drop_button(13))
  expect logged(tab).size == 12 and tab.bounding_box("Next word").y >= 0.0
}
