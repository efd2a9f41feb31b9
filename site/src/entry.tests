// The field lies unseen over the tiles, so nobody can tell where its caret is, or what's selected.
import test_tabs { BrowserTab, css, open_tab }
import ./helpers { draft }

with test_tabs

// Points at a tile, so many pixels in from its left edge.
fn point_at_tile(tab: BrowserTab, slot: Int, inset: F64) {
  left = tab.bounding_boxes(css(".tile"))[slot].x - tab.bounding_box("Next word").x
  tab.point_at("Next word", left + inset, 25.0)
}

test "a click on the first tile doesn't send the next letter into the middle of the word" {
  tab = open_tab("/")
  tab.type("Next word", "deca")
  point_at_tile(tab, 0, 8.0)
  tab.pointer_down()
  tab.pointer_up()
  tab.press("f")
  expect draft(tab) == "DECAF"
}
