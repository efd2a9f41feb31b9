import test_tabs { css, open_tab }

with test_tabs

test "the picture shows the first canal's levels, gates and water" {
  tab = open_tab("/")
  expect tab.texts(css(".level")) == ["J", "C", "A", "N", "A", "L", "R"]
  expect tab.texts(css(".gate text")) == ["7", "2", "13", "13", "11", "6"]
  expect tab.texts(css(".gate.open text")) == ["2", "6"]
  expect tab.texts(css(".water-left")) == ["51"]
}
