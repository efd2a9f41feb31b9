// A phone on its side.
import test_tabs { BrowserTab, css, open_blank_tab, wait }
import ./helpers { barge_is_at, choose, draft, play }

with test_tabs

fn open_sideways(width: Int, height: Int) -> BrowserTab {
  tab = open_blank_tab()
  tab.add_touch_screen()
  tab.resize(width, height)
  tab.visit("/")
  tab
}

// The selectors that have a match which is partly outside the window.
fn out_of_sight(tab: BrowserTab, width: Int, height: Int, selectors: List<Text>) -> List<Text> {
  selectors.filter(selector => tab.bounding_boxes(css(selector)).any(box => {
    box.x < 0.0 or box.y < 0.0 or box.x + box.width > F64(width) or box.y + box.height > F64(height)
  }))
}

const playing_parts: List<Text> = [".scene", ".sign", ".tile", ".go", ".remark", ".key"]

test "the picture, the word and the keys stay in sight while a voyage is tapped in" {
  set_time_limit(120s)
  (width, height) = each((844, 340), (667, 375))
  tab = open_sideways(width, height)
  expect tab.texts(css(".sign")) == ["≤6"] and tab.count(css(".key")) == 27
  for word in ["DECAF", "CABAL"] {
    expect out_of_sight(tab, width, height, playing_parts) == []
    for letter in word.chars {
      tab.tap("{letter}")
      expect out_of_sight(tab, width, height, playing_parts) == []
    }

    expect draft(tab) == word and not tab.overflows_horizontally(css("html"))
    tab.tap("Set levels")
    expect out_of_sight(tab, width, height, playing_parts) == []
    wait(4s)
    if word == "DECAF" { expect barge_is_at(tab, 770, 370) }
  }

  expect tab.is_visible("A perfect passage!")
  expect out_of_sight(tab, width, height, [".scene", ".barge", ".verdict"]) == []
}

test "the keys are beside the picture in windows from 560 to 960 wide and at most 480 high" {
  set_time_limit(120s)
  (width, height, is_beside) = each(
    (560, 480, true),
    (960, 480, true),
    (559, 480, false),
    (961, 480, false),
    (844, 481, false),
  )
  tab = open_sideways(width, height)
  picture = tab.bounding_box(css(".scene"))
  keys = tab.bounding_box(css(".keyboard"))
  expect (keys.x >= picture.x + picture.width) == is_beside
  expect (keys.y >= picture.y + picture.height) == not is_beside
}

// These have the longest title and the longest remarks, and two come back up from the logbook.
type Scene = daily | hinted | too_dear | stranded | undone | restarted

test "on any phone's side, all that's played with is in sight, big enough, apart and still" {
  set_time_limit(300s)
  (width, height) = each((568, 320), (640, 300), (667, 375), (740, 360), (844, 340), (956, 440))
  tab = open_sideways(width, height)
  keys = tab.bounding_boxes(css(".key"))
  for scene in Scene.all {
    match scene {
      :daily => choose(tab, "Daily, 2027-03-01")
      :hinted => tab.tap("Hint")
      :too_dear => {
        choose(tab, "First Lift")
        play(tab, "trust")
      }
      :stranded => for word in ["decaf", "drove"] { play(tab, word) }
      :undone => tab.tap("Undo")
      :restarted => tab.tap("Restart")
    }

    expect out_of_sight(tab, width, height, playing_parts) == []
    expect not tab.overflows_horizontally(css("html, .key, .remark, .posted"))
    expect tab.bounding_box(css(".scene")).width >= 300.0
    expect tab.bounding_boxes(css(".key")) == keys
    expect tab.bounding_boxes(css(".key, .go")).all(key => min(key.width, key.height) >= 24.0)
    parts = tab.bounding_boxes(css(playing_parts.join(", ") + ", header button"))
    for i, part in parts { expect not parts[..i].any(other => other.overlaps(part)) }
  }

  for word in ["candy", "decaf", "beach", "cabal"] { play(tab, word) }
  expect out_of_sight(tab, width, height, [".scene", ".verdict"]) == []
  tab.tap("Show a cheapest route")
  expect not tab.overflows_horizontally(css("html, .arrival, .choices button"))
}
