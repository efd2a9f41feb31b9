// Undo after Restart or Try again. The first canal's par is 11, and its reservoir holds 51.
import test_tabs { BrowserTab, css, open_tab, wait }
import ./helpers {
  back_button, barge_is_at, bests, choose, draft, figures, logged, play, remark, stars,
}
import ./save_helpers { on_first_lift, open_with, progress_key }

with test_tabs

test "on a phone, Undo brings back what a slow second tap on Restart took" {
  set_time_limit(120s)
  tab = open_tab("/")
  other = open_tab("/")
  tab.resize(375, 667)
  for word in ["camel", "faced", "faded", "decaf"] { play(tab, word) }
  tab.tap(back_button(4))
  wait(600ms)
  tab.tap("Restart")
  expect logged(tab).is_empty() and logged(other).is_empty()
  for letter in ["D", "E"] { tab.tap(letter) }
  expect tab.is_enabled("Undo")
  tab.tap("Undo")
  for shown in [tab, other] {
    expect logged(shown) == ["CAMEL", "FACED", "FADED"] and figures(shown) == "8 43 11"
    expect barge_is_at(shown, 770, 390) and draft(shown) == ""
  }

  tab.tap("Undo")
  expect logged(tab) == ["CAMEL", "FACED"] and figures(tab) == "7 44 11"
}

test "Undo brings back a finish after Try again, but not after a word or a reload" {
  set_time_limit(120s)
  tab = open_tab("/")
  for word in ["candy", "decaf", "beach", "cabal"] { play(tab, word) }
  tab.click("Show a cheapest route")
  wait(800ms)
  tab.click("Try again")
  expect tab.is_enabled("Undo")
  tab.click("Undo")
  expect logged(tab) == ["CANDY", "DECAF", "BEACH", "CABAL"] and barge_is_at(tab, 910, 250)
  expect figures(tab) == "31 20 11 31" and stars(tab, ".award") == "2 of 3 stars"
  expect bests(tab) == ["best 31"]

  tab.click("Try again")
  play(tab, "decaf")
  tab.click("Undo")
  expect logged(tab).is_empty() and tab.is_disabled("Undo")
  play(tab, "decaf")
  tab.click("Restart")
  tab.reload()
  expect logged(tab).is_empty() and tab.is_disabled("Undo")
}

test "a stranded voyage comes back stranded, and the next Undo takes back one word" {
  tab = open_tab("/")
  for word in ["decaf", "drove"] { play(tab, word) }
  tab.click("Restart")
  tab.click("Undo")
  expect logged(tab) == ["DECAF", "DROVE"] and figures(tab) == "51 0 11 58"
  expect remark(tab).starts_with("Stranded!") and tab.is_disabled("Hint")
  expect tab.name_of(css(".scene")).ends_with("the barge is at chamber 5.")
  tab.click("Undo")
  expect logged(tab) == ["DECAF"] and figures(tab) == "5 46 11"
}

test "when two tabs restart in turn, only the later voyage can be brought back" {
  set_time_limit(120s)
  first = open_tab("/")
  second = open_tab("/")
  for word in ["camel", "decaf"] { play(first, word) }
  first.click("Restart")
  play(second, "faced")
  second.click("Restart")
  expect first.is_disabled("Undo") and second.is_enabled("Undo")
  second.click("Undo")
  for tab in [first, second] {
    expect logged(tab) == ["FACED"] and figures(tab) == "7 44 11"
  }
}

fn open_restarted() -> BrowserTab {
  tab = open_with(on_first_lift("CAMEL DECAF"))
  tab.click("Restart")
  tab
}

fn is_offered(tab: BrowserTab) -> Bool {
  tab.is_visible("Until you play a word, Undo brings back the voyage that you had.")
}

test "the page says that Undo can bring it back, and typing brings the usual advice" {
  tab = open_restarted()
  expect remark(tab) == "Back at the start. Undo brings back your whole voyage." and is_offered(tab)
  expect tab.texts(css(".actions .primary")) == ["Undo"] and tab.is_disabled("Restart")
  tab.press("d")
  expect remark(tab).starts_with("To open the next gate") and is_offered(tab)
  tab.click("Undo")
  expect remark(tab).starts_with("To open the next gate") and not is_offered(tab)
}

// What may come between Restart and Undo. "There" is another tab.
table Between       | is_kept: Bool {
  hint              | true
  refused_word      | true
  switch            | true
  look_at_canals    | true
  choice_there      | true
  word_on_another   | true
  same_canal        | false
  another_canal     | false
  word_undone_there | false
  word_while_asleep | false
}

test "only a word on that canal, a choice of canal or a reload ends it, and what's back is saved" {
  set_time_limit(120s)
  between = each(Between.all)
  tab = open_restarted()
  there = open_tab("/")
  expect there.is_disabled("Undo") and not is_offered(there)
  match between {
    :hint => tab.click("Hint")
    :refused_word => play(tab, "trust")
    :switch => tab.click("Reckoning")
    :look_at_canals => _ = bests(tab)
    :choice_there => choose(there, "First Lift")
    :word_on_another => {
      choose(there, "Otter Holt")
      play(there, "power")
    }
    :same_canal => choose(tab, "First Lift")
    :another_canal => for title in ["Otter Holt", "First Lift"] { choose(tab, title) }
    :word_undone_there => {
      play(there, "faced")
      there.click("Undo")
    }
    :word_while_asleep => {
      // A tab that wakes finds only the newest save, in which the word has been taken back.
      there.close()
      woken_to = played_and_undone_in_another_browser()
      tab.store(:unsent, progress_key, woken_to)
    }
  }

  expect is_offered(tab) == between.is_kept and tab.is_enabled("Undo") == between.is_kept
  if between.is_kept { tab.click("Undo") }
  tab.reload()
  expect logged(tab).join(" ") == if between.is_kept { "CAMEL DECAF" } else { "" }
}

fn played_and_undone_in_another_browser() -> Text? {
  tab = open_tab("/", browser: "another")
  play(tab, "faced")
  tab.click("Undo")
  tab.stored(:unsent, progress_key)
}

test "Undo brings it back even if the restart couldn't be saved" {
  tab = open_with(on_first_lift("CAMEL DECAF"))
  tab.set_storage_full(true)
  tab.click("Restart")
  tab.click("Dismiss")
  tab.click("Undo")
  expect logged(tab) == ["CAMEL", "DECAF"]
}
