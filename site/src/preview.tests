// The first canal runs from J to R, begins at CANAL, and posts a difference of 6.
import test_tabs { css, open_tab }
import ./helpers { levels, play, water_left }

with test_tabs

test "a draft shows its cost, its gates and where the barge would stop, and spends nothing" {
  tab = open_tab("/")
  tab.type("Next word", "fiel")
  expect tab.texts(css(".tile small")) == ["+3", "+8", "free", "+11"]
  expect tab.count(css(".tile.next")) == 1 and tab.count(css(".tile.next:nth-child(5)")) == 1
  expect tab.texts(css(".cost b")) == ["22"] and tab.count(css(".cost.over")) == 0
  expect tab.texts(css(".gap")) == ["4", "3", "4", "7"]
  expect tab.texts(css(".gap.open")) == ["4", "3", "4"]
  expect tab.attribute(css(".ghost-barge"), "transform") == "translate(490 380)"
  expect levels(tab) == "JCANALR" and water_left(tab) == "51"
}

test "the picture marks the steps that would be raised and lowered" {
  tab = open_tab("/")
  tab.type("Next word", "az")
  expect tab.attribute(css(".lowered"), "y") == "400"
    and tab.attribute(css(".lowered"), "height") == "20"
  expect tab.attribute(css(".raised"), "y") == "170"
    and tab.attribute(css(".raised"), "height") == "250"
  expect tab.count(css(".ghost-barge")) == 0
}

test "gates behind the barge are faded, and a cost that's too high is marked" {
  tab = open_tab("/")
  play(tab, "field")
  tab.type("Next word", "zzzzz")
  expect tab.texts(css(".gap.passed")) == ["16", "0", "0"]
  expect tab.texts(css(".cost.over b")) == ["{20 + 17 + 21 + 14 + 22}"]
}

test "a word that takes exactly what's left isn't marked as too dear" {
  tab = open_tab("/")
  play(tab, "decaf")
  tab.type("Next word", "drove")
  expect tab.texts(css(".cost b")) == ["46"] and water_left(tab) == "46"
  expect tab.count(css(".cost.over")) == 0
}

test "each of the draft's differences stands under its own gate" {
  tab = open_tab("/")
  tab.type("Next word", "hello")

  // J to H is 2, E to L is 7, and L to L is 0.
  for (text, gate) in [("2", 0), ("7", 2), ("0", 3)] {
    gap = tab.bounding_box(css(".gap", text: text))
    sign =
      tab.bounding_box(css(`.gate[transform^="translate(` + "{140 * (gate + 1)} " + `"] circle`))
    expect (gap.x + gap.width / 2.0 - sign.x - sign.width / 2.0).abs() < 2.0
  }
}
