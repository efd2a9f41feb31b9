// Going back from a row of the logbook. The first canal's par is 11, and its reservoir holds 51.
import test_tabs { css, open_tab, wait }
import ./helpers {
  Means, back_button, barge_is_at, bests, draft, figures, levels, logged, play, tally,
}
import ./save_helpers { on_first_lift, open_with }

with test_tabs

test "Go back takes back its row and the later ones, by mouse, touch or keyboard" {
  set_time_limit(120s)
  means = each(Means.all)
  tab = open_with(on_first_lift("BANAL CABAL BANAL FACED"))
  tab.type("Next word", "ab")
  match means {
    :click => tab.click(back_button(3))
    :tap => tab.tap(back_button(3))
    :enter | :space => {
      tab.focus(back_button(2))
      tab.press("tab")  // The row's Drop comes first.
      tab.press("tab")
      tab.press(means.name)
    }
  }

  expect logged(tab) == ["BANAL", "CABAL"] and figures(tab) == "1 50 11"
  expect levels(tab) == "JCABALR" and draft(tab) == "" and tab.is_focused("Next word")
  tab.reload()
  expect logged(tab) == ["BANAL", "CABAL"]
}

test "pressing elsewhere in a row does nothing" {
  tab = open_with(on_first_lift("DECAF"))
  tab.click("Reckoning")
  for part in ["li", ".letters", ".stop", ".drawn", ".waste"] { tab.click(css(".route {part}")) }
  expect logged(tab) == ["DECAF"]
}

test "going back while the barge is sailing puts it where it was before that word" {
  tab = open_tab("/")
  for word in ["field", "faced"] { play(tab, word) }
  tab.type("Next word", "cabal")
  tab.click("Set levels")
  wait(900ms)
  tab.click(back_button(2))
  expect barge_is_at(tab, 490, 380)
  wait(4s)
  expect logged(tab) == ["FIELD"] and barge_is_at(tab, 490, 380) and tab.count(css(".award")) == 0
}

test "going back from the summit keeps the best, and a cheapest route can't be gone back on" {
  tab = open_tab("/")
  for word in ["decaf", "abbot"] { play(tab, word) }
  tab.click("Show a cheapest route")
  expect tab.count(css(".cheapest li")) == 2 and tab.count(css(".cheapest button")) == 0
  tab.click(back_button(2))
  expect logged(tab) == ["DECAF"] and figures(tab) == "5 46 11" and tab.is_focused("Next word")
  expect bests(tab) == ["best 33"] and tally(tab) == "1 of 36 stars"
}

test "a double click goes back once, though an earlier row has come under the pointer" {
  set_time_limit(120s)
  tab = open_with(on_first_lift("FACED FADED ".repeat(10) + "FACED"))
  tab.resize(1280, 800)
  tab.double_click(back_button(19))
  expect logged(tab).size == 18
}
