// The first canal runs from J to R, begins at CANAL, and posts a difference of 6.
import test_tabs { BrowserTab, css, open_tab }
import ./helpers { draft, levels, play }

with test_tabs

fn keys(tab: BrowserTab, selector: Str) -> Text { tab.texts(css("{selector} b")).join("") }

test "a word can be spelled and corrected with the keys on the screen" {
  tab = open_tab("/")
  tab.click("Erase a letter")
  for letter in ["D", "E", "C", "A", "Y", "S"] { tab.click(letter) }
  expect draft(tab) == "DECAY"
  tab.click("Erase a letter")
  tab.click("F")
  tab.press("enter")
  expect levels(tab) == "JDECAFR"
}

test "the keys show what each letter costs, and which of them move the barge" {
  tab = open_tab("/")
  expect keys(tab, ".opens") == "DEFGHIJKLMNOP"
  expect tab.texts(css(".key small"))[..5] == ["", "", "", "+1", "+2"]
  tab.click("D")
  expect keys(tab, ".opens") == "ABCDEFGHIJ"
  expect tab.texts(css(".key small"))[25] == "+25"

  // Once a gate is left shut, no later letter can help.
  tab.click("R")
  expect keys(tab, ".opens") == ""
}

test "only the last letter matters at the top gate" {
  tab = open_tab("/")
  play(tab, "decaf")
  tab.type("Next word", "cab")
  expect keys(tab, ".opens") == ""
  tab.click("A")
  expect keys(tab, ".opens") == "LMNOPQRSTUVWX"
}

test "letters that lead to no listed word are faded" {
  tab = open_tab("/")
  tab.type("Next word", "deca")
  expect keys(tab, ".key:not(.unlisted)") == "FLY"
}

test "typing reaches the word from anywhere on the page, but shortcuts are left alone" {
  tab = open_tab("/")
  tab.focus("Set levels")
  tab.press("ctrl+r")
  tab.press("7")
  expect draft(tab) == ""
  tab.press("d")
  expect draft(tab) == "D" and tab.is_focused("Next word")
  tab.focus("Set levels")
  tab.press("backspace")
  expect draft(tab) == ""
}

test "Enter plays the word even after a click on the picture" {
  tab = open_tab("/")
  tab.type("Next word", "decaf")
  tab.click(css(".foundation"))
  expect not tab.is_focused("Next word")
  tab.press("enter")
  expect levels(tab) == "JDECAFR"
}
