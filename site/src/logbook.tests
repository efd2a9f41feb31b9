// The first canal begins at CANAL. Its par is 11, and it has 40 to spare.
import test_tabs { BrowserTab, css, open_tab, wait }
import ./helpers {
  back_button, barge_is_at, choose, draft, drop_button, expect_rows_fit, figures, levels, logged,
  play, remark, struck_out, wasted,
}
import ./save_helpers { Saved, on_first_lift, open_with, save_elsewhere }

with test_tabs

test "the logbook lists each word with its water, its raised letters and its stop" {
  tab = open_tab("/")
  expect tab.is_visible("A gate opens when the letters beside it are at most 6 apart.")
  expect figures(tab) == "0 51 11" and tab.is_disabled("Undo") and tab.is_disabled("Restart")
  play(tab, "barge")
  play(tab, "decaf")
  expect logged(tab) == ["BARGE", "DECAF"]
  expect tab.texts(css(".drawn")) == ["10", "7"] and figures(tab) == "17 34 11"
  expect tab.texts(css(".up")) == ["R", "G", "D", "E", "F"]
  expect tab.texts(css(".stop")) == ["gate shut", "to chamber 5"]
}

test "Undo takes back one word, and Restart takes back them all" {
  tab = open_tab("/")
  for word in ["barge", "field", "faced"] { play(tab, word) }
  tab.type("Next word", "ab")
  tab.click("Undo")
  expect logged(tab) == ["BARGE", "FIELD"] and levels(tab) == "JFIELDR" and draft(tab) == ""
  expect figures(tab) == "27 24 11" and tab.is_focused("Next word")
  tab.click("Restart")
  expect logged(tab).is_empty() and levels(tab) == "JCANALR" and figures(tab) == "0 51 11"
}

test "an undo while the barge is sailing leaves it where it began" {
  tab = open_tab("/")
  tab.type("Next word", "decaf")
  tab.click("Set levels")
  wait(1500ms)
  tab.click("Undo")
  wait(3s)
  expect barge_is_at(tab, 70, 330)
}

test "a player is told when the water that's left can't finish the voyage" {
  tab = open_tab("/")
  for word in ["decaf", "drove"] { play(tab, word) }
  expect figures(tab) == "51 0 11 58"
  expect remark(tab).starts_with("Stranded! No route reaches the summit on the 0 that's left.")
  expect tab.texts(css(".actions .primary")) == ["Undo"]
  tab.click("Undo")
  expect tab.count(css(".actions .primary")) == 0
  expect remark(tab).starts_with("To open the next gate")
}

test "a word that would strand the barge is warned of, and can still be played" {
  set_time_limit(120s)
  is_switched_on = each(false, true)
  tab = open_with(Saved { current: "high_peaks" })
  if is_switched_on { tab.click("Reckoning") }
  for (word, tone, text) in [
    ("cable", "good", "CABLE draws 2, and takes the barge to chamber 1."),
    ("ceded", "bad", "CEDED draws 3, and leaves the barge stranded."),
    ("zesty", "bad", "ZESTY needs 43, and the reservoir has only 35."),
  ] {
    tab.type("Next word", word)
    expect tab.texts(css(".remark.{tone}")) == [text]
  }

  play(tab, "ceded")
  expect wasted(tab) == "wastes 13" and figures(tab) == "3 32 23 36"
  expect struck_out(tab) == ["up to 26", "up to 29", "up to 35"]
  tab.type("Next word", "added")
  expect remark(tab) == "ADDED draws no water, and leaves the barge stranded."
  tab.click("Undo")
  expect figures(tab) == if is_switched_on { "0 35 23 23" } else { "0 35 23" }
}

// These draw 27 in all, and leave the barge short of the summit.
const dozen: List<Text> = [
  "BANAL", "CABAL", "ABACK", "BEACH", "ADAGE", "ADDED", "CEDED", "EBBED", "FACED", "FADED", "BADGE",
  "CADGE",
]

// Whether the whole of a row lies inside the box that scrolls.
fn shows_row(tab: BrowserTab, number: Int) -> Bool {
  frame = tab.bounding_box(css(".words"))
  row = tab.bounding_box(css(".words .route li:nth-child({number})"))
  frame.y <= row.y and row.y + row.height <= frame.y + frame.height
}

test "the twelfth word is in sight, and so is the eleventh after an undo" {
  set_time_limit(120s)
  tab = open_tab("/")
  tab.resize(1280, 800)
  for word in dozen { play(tab, word) }
  expect logged(tab) == dozen and figures(tab) == "27 24 11" and shows_row(tab, 12)
  tab.reload()
  expect shows_row(tab, 12)
  tab.click("Undo")
  expect logged(tab) == dozen[..11] and figures(tab) == "26 25 11" and shows_row(tab, 11)
}

test "twelve words' wastes fit their rows, with the newest in sight, and fit a phone too" {
  set_time_limit(120s)
  tab = open_tab("/")
  tab.resize(1280, 800)
  tab.click("Reckoning")
  for word in dozen { play(tab, word) }
  expect wasted(tab).replace("wastes ", "") == "1, 1, 5, no waste, 7, 2, no waste, 1, 2, 1, 2, 1"
  expect figures(tab) == "27 24 11 34" and struck_out(tab) == ["up to 21", "up to 31"]
  expect shows_row(tab, 12)
  expect_rows_fit(tab)
  for _ in 0..2 {
    tab.click("Reckoning")
    expect shows_row(tab, 12)
  }

  tab.resize(375, 667)
  expect_rows_fit(tab)
}

test "a row with wide figures fits too" {
  set_time_limit(120s)
  (width, height) = each((320, 568), (375, 667), (1280, 800))
  tab = open_with(on_first_lift("DECAF DROVE"))
  tab.resize(width, height)
  expect tab.texts(css(".drawn")) == ["5", "46"] and wasted(tab) == "no waste, wastes 47"
  expect_rows_fit(tab)
}

test "Drop fits beside wide figures, well away from Go back, and makes no row taller" {
  set_time_limit(120s)
  (width, height) = each((320, 568), (360, 700), (375, 667), (1280, 800))
  tab = open_with(on_first_lift("BANAL CANAL ".repeat(3) + "CANDY DECAF"))
  tab.resize(width, height)
  tab.click("Reckoning")
  expect wasted(tab).ends_with("wastes 11, wastes 5")
  expect_rows_fit(tab)

  // A row with no Drop is just under 56 high.
  expect tab.bounding_boxes(css(".words li")).all(row => row.height < 56.0)
  drop = tab.bounding_box(drop_button(7))
  back = tab.bounding_box(back_button(7))
  expect back.x - (drop.x + drop.width) >= 64.0
  if width == 375 { expect drop.height >= back.height and drop.width >= 44.0 }
}

// Two canals, each with these 29 words and then `last`. They cost little, and finish neither.
fn long_save(last: Str) -> Saved {
  words = "FACED FADED ".repeat(14) + "FACED {last}"
  Saved { current: "first_lift", words: [("first_lift", words), ("otter_holt", words)] }
}

fn page_top(tab: BrowserTab) -> F64 { tab.bounding_box(css("main")).y }

// Each way in which the logbook's newest word can change, and how many words there then are.
table Change    | words: Int {
  word          | 31
  undo          | 30
  word_again    | 31
  go_back       | 30
  word_there    | 31
  undo_there    | 30
  swapped_there | 30
  canal         | 30
  canal_back    | 30
  reload        | 30
  word_to_drop  | 31
  drop          | 30
  arrival       | 31
}

// "There" is another tab. The page is too high for the first window, and scrolls too.
test "however far back it was scrolled, each change shows the newest word, and the page stays still" {
  set_time_limit(300s)
  (width, height) = each((1000, 450), (1280, 800), (1920, 1080))
  tab = open_with(long_save("FADED"))
  tab.resize(width, height)
  for change in Change.all {
    tab.scroll_by(css(".words"), 0.0, -2000.0)
    tab.type("Next word", "ab")
    wait(1s)  // The box isn't taken from under a wheel that's still turning.
    expect shows_row(tab, 1) and not shows_row(tab, 30)
    tab.scroll_by(css(".board"), 0.0, 2000.0)
    top = page_top(tab)
    match change {
      :word | :word_again | :word_to_drop => play(tab, "faced")
      :undo => tab.click("Undo")
      :go_back => tab.click(back_button(31))
      :drop => tab.click(drop_button(29))
      :word_there => save_elsewhere(tab, long_save("FADED FACED"))
      :undo_there => save_elsewhere(tab, long_save("FADED"))
      :swapped_there => save_elsewhere(tab, long_save("CEDED"))
      :canal => choose(tab, "Otter Holt")
      :canal_back => choose(tab, "First Lift")
      :reload => tab.reload()
      :arrival => play(tab, "cabal")
    }

    expect logged(tab).size == change.words and shows_row(tab, change.words)
    if change != :arrival { expect tab.is_focused("Next word") }

    // To reach Canals or to reload is to move the page oneself.
    if change is :canal | :canal_back | :reload { continue }

    // The verdict is shorter than the keys that it replaces, which leaves less page to scroll.
    lowest = min(F64(height) - tab.bounding_box(css("main")).height.round(), 0.0)
    expect page_top(tab) == if change == :arrival { max(top, lowest) } else { top }
  }
}

test "a fresh voyage's orders are shown from their top, even after a long logbook" {
  set_time_limit(120s)
  tab = open_with(long_save("FADED"))
  tab.resize(1000, 450)
  tab.click("Restart")
  frame = tab.bounding_box(css(".words"))
  orders = tab.bounding_box(css(".orders"))
  expect tab.bounding_box(css(".words h3")).y >= frame.y
  expect orders.y + orders.height > frame.y + frame.height  // Or else there's nothing to scroll.
}

test "on a phone, where a long logbook is part of the page, it doesn't pull the page down" {
  set_time_limit(120s)
  tab = open_with(long_save("FADED"))
  tab.resize(360, 700)
  tab.reload()
  expect page_top(tab) == 0.0
  play(tab, "faced")
  expect logged(tab).size == 31 and page_top(tab) == 0.0 and tab.is_focused("Next word")
}
