// The first canal runs from J to R, begins at CANAL, and posts a difference of 6.
import test_tabs { css, open_tab, wait }
import ./helpers { barge_is_at, draft, levels, play, remark, style, surfaces, water_left }

with test_tabs

test "the picture shows the first canal's levels, gates and water" {
  tab = open_tab("/")
  expect tab.texts(css(".level")) == ["J", "C", "A", "N", "A", "L", "R"]
  expect tab.texts(css(".gate text")) == ["7", "2", "13", "13", "11", "6"]
  expect tab.texts(css(".gate.open text")) == ["2", "6"]
  expect tab.texts(css(".water-left")) == ["51"]
  expect barge_is_at(tab, 70, 330)
  expect remark(tab) == "To open the next gate, spell a word that starts with a letter from D to P."
}

test "a word sets the levels, draws what it raises, and moves the barge" {
  tab = open_tab("/")
  play(tab, "field")
  expect levels(tab) == "JFIELDR" and draft(tab) == ""
  expect water_left(tab) == "{51 - 3 - 8 - 11}"
  expect tab.texts(css(".gate.open text")) == ["4", "3", "4"]
  expect barge_is_at(tab, 490, 380)
  expect tab.name_of(css(".scene"))
    == "The chambers are set to FIELD, and the barge is at chamber 3."
  expect remark(tab).ends_with("whose 3rd and 4th letters are at most 6 apart.")
}

test "the barge waits for the water, and then passes one gate at a time" {
  tab = open_tab("/")
  tab.type("Next word", "decaf")
  tab.click("Set levels")
  wait(700ms)
  expect barge_is_at(tab, 70, 330)
  wait(200ms)
  expect barge_is_at(tab, 210, 390)
  wait(450ms)
  expect barge_is_at(tab, 350, 380)
  wait(5s)
  expect barge_is_at(tab, 770, 370)
  expect remark(tab).ends_with("that ends with a letter from L to X.")
}

test "a word entered while the barge is moving starts from where the last one ends" {
  tab = open_tab("/")
  tab.type("Next word", "field")
  tab.click("Set levels")
  wait(900ms)
  tab.type("Next word", "abbey")
  tab.click("Set levels")
  expect barge_is_at(tab, 490, 410)
  wait(4s)
  expect barge_is_at(tab, 630, 380)
}

test "a word that can't be played says why, and changes nothing" {
  tab = open_tab("/")
  (word, reason) = each(
    ("dog", "A word needs five letters."),
    ("", "A word needs five letters."),
    ("ddddd", "DDDDD isn't in the word list."),
    ("canal", "The chambers are already at CANAL."),
    ("trust", "TRUST needs 67, and the reservoir has only 51."),
  )

  play(tab, word)
  expect remark(tab) == reason and draft(tab) == word.upper_ascii()
  expect tab.count(css(".remark.bad")) == 1 and tab.count(css(".tiles.refused")) == 1
  expect levels(tab) == "JCANALR" and water_left(tab) == "51"
}

test "a word that leaves the gate shut is warned of, but still costs its water" {
  tab = open_tab("/")
  tab.type("Next word", "barge")
  expect remark(tab) == "BARGE draws 10, and the barge's gate stays shut."
  tab.click("Set levels")
  wait(4s)
  expect water_left(tab) == "41" and barge_is_at(tab, 70, 330)
}

test "the field keeps only five letters, and Escape clears it" {
  tab = open_tab("/")
  tab.type("Next word", " é1De-caffeinated")
  expect draft(tab) == "DECAF" and tab.value("Next word") == "DECAF"
  expect remark(tab) == "DECAF draws 5, and takes the barge to chamber 5."
  expect tab.count(css(".remark.good")) == 1 and tab.count(css(".tiles.refused")) == 0
  tab.press_in("Next word", "escape")
  expect draft(tab) == ""
}

test "the help opens and closes, and keys pressed in it don't reach the word" {
  tab = open_tab("/")
  tab.click("How to play")
  expect tab.is_visible("Cast off") and tab.is_visible("The reckoning shows where the water went.")
  expect tab.is_visible("Drop takes out a word that didn't move the barge.")
  tab.press("d")
  tab.click("Cast off")
  expect not tab.is_visible("Cast off") and draft(tab) == ""
}

test "on a phone, the help opens at its first line" {
  tab = open_tab("/")
  tab.resize(360, 700)
  tab.click("How to play")
  expect tab.bounding_box(css(".help h2")).y >= 0.0
}

test "every dialog opens with its heading in sight, whatever the window's size" {
  set_time_limit(120s)
  (width, height) = each((320, 568), (740, 360), (1280, 500), (1280, 800))
  tab = open_tab("/")
  tab.resize(width, height)
  for i in 0..tab.count(css("header button")) {
    tab.click(css("header button:nth-of-type({i + 1})"))
    frame = tab.bounding_box(css("dialog"))
    heading = tab.bounding_box(css("dialog h2"))
    expect 0.0 <= frame.y <= heading.y and heading.y + heading.height <= F64(height)
    tab.press("escape")
  }
}

test "the page fits a phone, with the picture and the keys on one screen" {
  tab = open_tab("/")
  tab.resize(360, 700)
  tab.type("Next word", "trust")
  expect not tab.overflows_horizontally(css("html"))
  keys = tab.bounding_box(css(".keyboard"))
  expect keys.y + keys.height <= 700.0
}

test "the water is drawn at each letter's height, and the tank drains in proportion" {
  tab = open_tab("/")
  play(tab, "field")

  // These are J, F, I, E, L, D and R. Of the tank's 72 units, 29 parts in 51 are left.
  expect surfaces(tab) == [330, 370, 340, 380, 310, 390, 250].map(y => "translate: 0px {y}px;")
  expect style(tab, ".stored") == "translate: 0px 32px;"
  expect tab.count(css(".leaf.open")) == 3 and tab.count(css(".spill")) == 3
}

test "nothing breaks under random use" {
  set_time_limit(120s)
  tab = open_tab("/")
  play(tab, "decaf")
  tab.run_random_steps(80)
}
