// The page's clock starts just after 09:00 UTC on 1 March 2027. These run the page's JavaScript,
// where atlas.tests runs native code.
import test_tabs { BrowserTab, css, open_blank_tab, wait }
import ./helpers { choose, figures, levels, logged, play, read_in_canals }
import ./save_helpers { progress_key }

with test_tabs

fn open_in(zone: Str) -> BrowserTab {
  tab = open_blank_tab()
  tab.set_time_zone(zone)
  tab.visit("/")
  tab
}

fn offered(tab: BrowserTab) -> Text { read_in_canals(tab, ".today b").join("") }

test "the daily canal changes at the device's midnight, without a reload" {
  set_time_limit(120s)

  // It's 23:00 in both places, which are ten hours behind UTC and fourteen ahead.
  (zone, tonight, tomorrow) = each(
    ("Pacific/Honolulu", "Daily, 2027-02-28", "Daily, 2027-03-01"),
    ("Pacific/Kiritimati", "Daily, 2027-03-01", "Daily, 2027-03-02"),
  )

  tab = open_in(zone)
  wait(58m)
  expect offered(tab) == tonight
  wait(2m)
  expect offered(tab) == tomorrow
}

test "a date has the same canal in every time zone, with par and 24 to spare" {
  set_time_limit(120s)
  tab = open_in(each("America/Los_Angeles", "Asia/Tokyo"))
  choose(tab, "Daily, 2027-03-01")
  expect levels(tab) == "DHEDGEX" and figures(tab) == "0 45 21"
  expect tab.is_visible("A gate opens when the letters beside it are at most 2 apart.")
  expect tab.texts(css(".targets li")) == ["up to 27", "up to 33", "up to 45"]
}

test "a day's words stay with their date, and the next day begins afresh" {
  set_time_limit(120s)
  tab = open_in("Pacific/Honolulu")
  choose(tab, "Daily, 2027-02-28")

  // From STONE, only the fourth letter rises, by 8.
  play(tab, "stove")
  wait(1h)
  tab.reload()
  expect levels(tab) == "MSTOVEZ" and figures(tab) == "8 36 20"
  choose(tab, "Daily, 2027-03-01")
  expect levels(tab) == "DHEDGEX" and logged(tab).is_empty()
  saved = tab.stored(:unsent, progress_key) else ""
  expect saved.contains(`"2027-02-28":["STOVE"]`)
}
