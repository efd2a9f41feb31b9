import test_tabs { open_tab, wait }
import ./helpers { choose, draft, figures, logged, play, remark }

with test_tabs

test "hints spell the next word a letter at a time, and cost nothing" {
  tab = open_tab("/")
  tab.type("Next word", "dog")
  tab.click("Hint")
  expect draft(tab) == "DE" and tab.is_focused("Next word")
  expect remark(tab) == "The lock-keeper would start with DE. Ask again for another letter."
  for _ in 0..4 { tab.click("Hint") }
  expect draft(tab) == "DECAF" and figures(tab) == "0 51 11"
}

test "following the hints finishes on par" {
  tab = open_tab("/")
  choose(tab, "Three Mills")
  for _ in 0..4 {
    for _ in 0..5 { tab.click("Hint") }
    tab.press("enter")
  }

  wait(4s)
  expect logged(tab) == ["NIGHT", "HIGHS", "BEARS", "BEADY"] and figures(tab) == "18 20 18 18"
  expect tab.is_visible("A perfect passage!") and tab.is_disabled("Hint")
}

test "a hint starts from where the barge is, and there's none once it's stranded" {
  tab = open_tab("/")
  play(tab, "decaf")
  for _ in 0..5 { tab.click("Hint") }
  expect remark(tab) == "CABAL draws 6, and takes the barge to the summit."
  play(tab, "drove")
  expect tab.is_disabled("Hint")
}
