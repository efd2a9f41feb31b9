// The first canal runs from J to R, begins at CANAL, and posts a difference of 6.
import test_tabs { BrowserTab, css, open_tab }
import ./helpers { choose, draft, levels, logged, play, remark }
import ./lexicon

with test_tabs

fn keys(tab: BrowserTab, selector: Str) -> Text { tab.texts(css("{selector} b")).join("") }

test "a word can be spelled and corrected with the keys on the screen" {
  tab = open_tab("/")
  tab.click("Erase a letter")
  for letter in ["D", "E", "C", "A", "Y", "S"] { tab.click(letter) }
  expect draft(tab) == "DECAY"
  tab.click("Erase a letter")
  tab.click("F")
  tab.press("enter")
  expect levels(tab) == "JDECAFR"
}

test "the keys show what each letter costs, and which of them move the barge" {
  tab = open_tab("/")
  expect keys(tab, ".opens") == "DEFGHIJKLMNOP"
  expect tab.texts(css(".key small"))[..5] == ["", "", "", "+1", "+2"]
  tab.click("D")
  expect keys(tab, ".opens") == "ABCDEFGHIJ"
  expect tab.texts(css(".key small"))[25] == "+25"

  // Once a gate is left shut, no later letter can help.
  tab.click("R")
  expect keys(tab, ".opens") == ""
}

test "only the last letter matters at the top gate" {
  tab = open_tab("/")
  play(tab, "decaf")
  tab.type("Next word", "cab")
  expect keys(tab, ".opens") == ""
  tab.click("A")
  expect keys(tab, ".opens") == "LMNOPQRSTUVWX"
}

test "letters that lead to no listed word are faded" {
  tab = open_tab("/")
  tab.type("Next word", "deca")
  expect keys(tab, ".key:not(.unlisted)") == "FLY"
}

const alphabet = "ABCDEFGHIJKLMNOPQRSTUVWXYZ"

// Heron Stairs runs from O to V, begins at HERON, and posts a difference of 2. Each row has the
// word that's set, a draft, and the keys that should be green.
const stairs: List<(Text, Text, Text)> = [
  ("HERON", "", "MNOPQ"),
  ("HERON", "M", "KLMNO"),
  ("HERON", "L", ""),
  ("MELON", "", ""),
  ("MELON", "F", "DEFGH"),
  ("MELON", "FE", "CDEFG"),
  ("MELON", "FEL", ""),
  ("FELON", "Z", ""),
  ("FELON", "QZ", "XYZ"),
  ("FELON", "BEG", "EFGHI"),
  ("FELON", "BEGI", "GHIJK"),
  ("BEGIN", "BEB", ""),
  ("BEGIN", "BEBO", "MNOPQ"),
  ("BEBOP", "ABBO", "TUVWX"),
]

test "all 26 keys are marked rightly, all the way up another canal" {
  set_time_limit(120s)
  tab = open_tab("/")
  choose(tab, "Heron Stairs")
  spellings = lexicon.words.map(word => word.text())
  for (set, typed, green) in stairs {
    if levels(tab) != "O{set}V" { play(tab, set) }
    tab.type("Next word", typed)
    expect keys(tab, ".opens") == green

    rises = alphabet.bytes.map(letter => Int(letter) - Int(set[typed.size]))
    expect tab.texts(css(".key small")) == rises.map(rise => if rise > 0 { "+{rise}" } else { "" })

    dead_ends = alphabet.bytes
      .map(letter => "{Char(letter)}")
      .filter(letter => not spellings.any(spelling => spelling.starts_with(typed + letter)))
    expect keys(tab, ".unlisted") == dead_ends.join("")
  }
}

test "once the word is full, every key is faded, and none is green or has a cost" {
  tab = open_tab("/")
  tab.type("Next word", "decaf")
  expect keys(tab, ".unlisted") == alphabet and keys(tab, ".opens") == ""
  expect tab.texts(css(".key small")).join("") == ""
}

test "typing reaches the word from anywhere on the page, but shortcuts are left alone" {
  tab = open_tab("/")
  tab.focus("Set levels")
  for key in ["ctrl+r", "meta+r", "alt+d"] { tab.press(key) }
  tab.press("7")
  expect draft(tab) == ""
  tab.press("d")
  expect draft(tab) == "D" and tab.is_focused("Next word")
  tab.focus("Set levels")
  tab.press("backspace")
  expect draft(tab) == ""
}

test "Enter plays the word even after a click on the picture" {
  tab = open_tab("/")
  tab.type("Next word", "decaf")
  tab.click(css(".foundation"))
  expect not tab.is_focused("Next word")
  tab.press("enter")
  expect levels(tab) == "JDECAFR"
}

test "Enter plays a word that's spelled on the keys just after reading the help" {
  tab = open_tab("/")
  tab.click("How to play")
  tab.click("Cast off")
  for letter in ["D", "E", "C", "A", "F"] { tab.click(letter) }
  tab.press("enter")
  expect levels(tab) == "JDECAFR" and not tab.is_visible("Cast off")
}

type Speller = typing | clicking | tapping

fn press_key(tab: BrowserTab, speller: Speller, key: Str, label: Str) {
  match speller {
    :typing => tab.press(key)
    :clicking => tab.click(label)
    :tapping => tab.tap(label)
  }
}

test "once a letter is added or erased, Enter goes to the word, whichever button had the focus" {
  set_time_limit(120s)
  speller = each(Speller.all)
  tab = open_tab("/")
  play(tab, "field")
  for button in ["How to play", "Canals", "Erase a letter", "Hint", "Undo", "Restart"] {
    tab.type("Next word", "face")
    tab.focus(button)
    press_key(tab, speller, "backspace", "Erase a letter")
    tab.press("enter")
    expect draft(tab) == "FAC" and remark(tab) == "A word needs five letters."

    tab.type("Next word", "face")
    tab.focus(button)
    press_key(tab, speller, "d", "D")
    tab.press("enter")
    expect logged(tab) == ["FIELD", "FACED"]
    tab.click("Undo")
  }
}

test "a key's press counts even if the word has been scrolled out of sight" {
  speller = each(Speller.clicking, Speller.tapping)
  tab = open_tab("/")
  tab.resize(360, 500)
  tab.focus("Hint")
  tab.scroll_by(css("main"), 0.0, -2000.0)
  tab.scroll_by(css("main"), 0.0, 400.0)
  field = tab.bounding_box("Next word")
  expect field.y + field.height < 0.0
  press_key(tab, speller, "m", "M")
  expect draft(tab) == "M"
}
