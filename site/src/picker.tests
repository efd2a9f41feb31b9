import test_tabs { css, open_tab, role, wait }
import ./helpers { choose, figures, levels, logged, play }

with test_tabs

test "a canal is chosen from the list, and each keeps its own voyage" {
  set_time_limit(120s)
  tab = open_tab("/")
  play(tab, "decaf")
  tab.click("Canals")
  expect tab.texts(css(".canals .terms"))[9] == "O up to V, gates ≤2"
  bars = List.filled_by(
    7,
    i => tab.attribute(css(`[aria-label="Heron Stairs"] > svg > :nth-child(` + "{i + 1})"), "y")
      else "",
  )
  expect bars == ["13", "20", "23", "10", "13", "14", "6"]
  tab.click("Heron Stairs")
  expect levels(tab) == "OHERONV" and figures(tab) == "0 37 17" and tab.is_focused("Next word")
  play(tab, "melon")
  choose(tab, "First Lift")
  expect logged(tab) == ["DECAF"] and figures(tab) == "5 46 11"
}

test "the finish leads on to the next canal, until the last" {
  set_time_limit(120s)
  tab = open_tab("/")
  for word in ["decaf", "cabal"] { play(tab, word) }
  tab.click("Next canal")
  expect levels(tab) == "CREEDSX"
  choose(tab, "High Peaks")
  for word in ["decks", "beefs", "beers", "affix"] { play(tab, word) }
  expect tab.is_visible("A perfect passage!") and not tab.is_visible("Next canal")
}

test "there's a new canal each day, and one that was begun outlasts its day" {
  tab = open_tab("/")
  tab.click("Canals")
  title = tab.texts(css(".today b"))
  tab.click(css(".today button"))
  begun = levels(tab)
  expect tab.texts(css(".briefing h2")) == title and begun != "JCANALR"
  wait(24h)
  tab.reload()
  expect levels(tab) == begun
  tab.click("Canals")
  expect tab.texts(css(".today b")) != title
}
