// Earlier days in Canals. The page's clock starts on 1 March 2027.
import test_tabs { BrowserTab, css, open_blank_tab, wait }
import ./helpers { barge_is_at, choose, figures, levels, logged, play, stars }

with test_tabs

fn open_with(save: Str) -> BrowserTab {
  tab = open_blank_tab()
  tab.store(:local, "alphabet-canal-locks", save)
  tab.visit("/")
  tab
}

fn earlier(tab: BrowserTab) -> List<Text> { tab.texts(css(".earlier .choice b")) }

test "an earlier day's voyage is listed, resumed, finished and scored" {
  set_time_limit(120s)
  tab = open_with(`{"current":"first_lift","words":{"2027-01-07":["MEDIC"]}}`)
  tab.click("Canals")
  expect tab.is_visible("Earlier days") and earlier(tab) == ["Daily, 2027-01-07"]
  expect stars(tab, ".earlier") == "0 of 3 stars" and tab.count(css(".best")) == 0
  tab.click("Daily, 2027-01-07")
  expect logged(tab) == ["MEDIC"] and figures(tab) == "7 46 29" and barge_is_at(tab, 210, 300)
  for word in ["ceded", "abbey"] { play(tab, word) }
  expect tab.is_visible("A perfect passage!") and figures(tab) == "29 24 29"
  tab.click("Canals")
  expect stars(tab, ".earlier") == "3 of 3 stars" and tab.texts(css(".best")) == ["best 29"]
  expect tab.is_visible("0 of 36 stars")
}
