// The field lies unseen over the tiles, so nobody can tell where its caret is, or what's selected.
import test_tabs { BrowserTab, css, open_tab }
import ./helpers { draft }

with test_tabs

// Points at a tile, so many pixels in from its left edge.
fn point_at_tile(tab: BrowserTab, slot: Int, inset: F64) {
  left = tab.bounding_boxes(css(".tile"))[slot].x - tab.bounding_box("Next word").x
  tab.point_at("Next word", left + inset, 25.0)
}

test "a click on the first tile doesn't send the next letter into the middle of the word" {
  tab = open_tab("/")
  tab.type("Next word", "deca")
  point_at_tile(tab, 0, 8.0)
  tab.pointer_down()
  tab.pointer_up()
  tab.press("f")
  expect draft(tab) == "DECAF"
}

type Approach = click | double_click | drag | tap | tab_key | caret_keys

fn reach_word(tab: BrowserTab, approach: Approach, slot: Int) {
  match approach {
    :click => {
      point_at_tile(tab, slot, 8.0)
      tab.pointer_down()
      tab.pointer_up()
    }
    :double_click => {
      point_at_tile(tab, slot, 8.0)
      tab.double_click("Next word")
    }
    :drag => {
      point_at_tile(tab, slot, 20.0)
      tab.pointer_down()
      tab.point_at("Next word", -20.0, 25.0)
      tab.pointer_up()
    }
    :tap => {
      tab.finger_down("Next word", 12.0 + 40.0 * F64(slot), 25.0)
      tab.finger_up()
    }
    :tab_key => {
      tab.focus(if slot == 0 { "Canals" } else { "Set levels" })
      tab.press(if slot == 0 { "tab" } else { "shift+tab" })
    }
    :caret_keys => for key in ["left", "shift+left", "ctrl+left", "up", "Home", "shift+Home"] {
      tab.press(key)
    }
  }
}

test "however the word is reached, letters are added and erased at its end" {
  set_time_limit(120s)
  approach = each(Approach.all)
  tab = open_tab("/")
  tab.resize(360, 700)
  for slot in [0, 4] {
    tab.type("Next word", "deca")
    for (key, expected) in [("f", "DECAF"), ("backspace", "DECA"), ("7", "DECA")] {
      reach_word(tab, approach, slot)
      expect tab.is_focused("Next word")
      tab.press(key)
      expect draft(tab) == expected
    }
  }
}
