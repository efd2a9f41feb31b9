// Earlier days in Canals. The page's clock starts on 1 March 2027.
import random
import test_tabs { BrowserTab, css, open_tab, wait }
import time
import ./helpers { barge_is_at, bests, choose, figures, levels, logged, play, stars, tally }
import ./save_helpers { Saved, open_with }

with test_tabs

fn earlier(tab: BrowserTab) -> List<Text> { tab.texts(css(".earlier .choice b")) }

test "an earlier day's voyage is listed, resumed, finished and scored" {
  set_time_limit(120s)
  tab = open_with(Saved { current: "first_lift", words: [("2027-01-07", "MEDIC")] })
  expect bests(tab).is_empty()
  tab.click("Canals")
  expect tab.is_visible("Earlier days") and earlier(tab) == ["Daily, 2027-01-07"]
  expect stars(tab, ".earlier") == "0 of 3 stars"
  tab.click("Daily, 2027-01-07")
  expect logged(tab) == ["MEDIC"] and figures(tab) == "7 46 29" and barge_is_at(tab, 210, 300)
  for word in ["ceded", "abbey"] { play(tab, word) }
  expect tab.is_visible("A perfect passage!") and figures(tab) == "29 24 29 29"
  expect bests(tab) == ["best 29"] and tally(tab) == "0 of 36 stars"
  tab.click("Canals")
  expect stars(tab, ".earlier") == "3 of 3 stars"
}

// What a save may have for one day.
table Trace   | words: Str? | best: (Int, Int)? {
  unopened    | none        | none
  opened      | ""          | none
  begun       | "ADDED"     | none
  tried_again | ""          | (40, 1)
  begun_again | "ADDED"     | (30, 2)
  best_alone  | none        | (20, 3)
}

// These are newest first. The first is tomorrow, as after a flight west, and the second is today.
const dates: List<Text> = [
  "2027-03-02", "2027-03-01", "2027-02-28", "2027-02-09", "2027-01-31", "2026-12-31", "2025-10-01",
]

fn save_of(days: [(Text, Trace)]) -> Saved {
  Saved {
    current: "first_lift",
    words: days.filter_map(((id, trace)) => (id, Text(try trace.words))),
    bests: days.filter_map(((id, trace)) => trace.best.map(((spent, count)) => (id, spent, count))),
  }
}

// Each date gets each kind of trace in turn, and they're saved in no particular order.
test "every daily up to today that has a saved word or a best can be opened, and no other is listed" {
  set_time_limit(300s)
  turn = each(0..Trace.all.size)
  days = List.filled_by(dates.size, i => (dates[i], Trace.all[(i + turn) % Trace.all.size]))
  var saved = copy days + [("otter_holt", Trace.begun_again), ("gone", Trace.begun_again)]
  var rng = random.new(turn)
  rng.shuffle(edit saved)
  tab = open_with(save_of(saved))

  played = days[2..].filter(((_, trace)) => trace is not (:unopened | :opened))
  tab.click("Canals")
  expect earlier(tab) == played.map(((id, _)) => "Daily, {id}")
  expect tab.texts(css(".today b")) == ["Daily, 2027-03-01"] and tab.is_visible("2 of 36 stars")
  for (id, trace) in days[1..2] + played {
    choice = "[aria-label='Daily, {id}']"
    (count, best) = match trace {
      :tried_again => (1, "best 40")
      :begun_again => (2, "best 30")
      :best_alone => (3, "best 20")
      else => (0, "")
    }

    expect stars(tab, choice) == "{count} of 3 stars"
    expect tab.texts(css("{choice} .best")).join("") == best
    tab.click("Daily, {id}")
    expect tab.texts(css(".briefing h2")) == ["Daily, {id}"]
    expect logged(tab).join("") == if trace is :begun | :begun_again { "ADDED" } else { "" }
    tab.click("Canals")
  }
}

test "a day that was finished and tried again is listed with its best, above an older one" {
  set_time_limit(120s)
  tab = open_with(Saved { current: "2027-01-08", words: [("2027-01-07", "MEDIC")] })
  for word in ["eagle", "cadge", "caber"] { play(tab, word) }
  tab.click("Try again")
  choose(tab, "First Lift")
  expect bests(tab) == ["best 13"]
  tab.click("Canals")
  expect earlier(tab) == ["Daily, 2027-01-08", "Daily, 2027-01-07"]
  expect tab.texts(css(".earlier .terms")) == ["H up to U, gates ≤3", "O up to W, gates ≤2"]
  expect stars(tab, "[aria-label='Daily, 2027-01-08']") == "3 of 3 stars"
  tab.click("Daily, 2027-01-08")
  expect levels(tab) == "HMARSHU" and logged(tab).is_empty() and tab.is_focused("Next word")
}

test "a day with no best leaves the list on Restart, and returns with its voyage on Undo" {
  set_time_limit(120s)
  tab = open_with(Saved { current: "2027-01-07", words: [("2027-01-07", "MEDIC")] })
  tab.click("Canals")
  expect earlier(tab) == ["Daily, 2027-01-07"]
  tab.click("Close")
  tab.click("Restart")
  tab.click("Canals")
  expect earlier(tab).is_empty() and not tab.is_visible("Earlier days")
  tab.click("Close")
  tab.click("Undo")
  expect logged(tab) == ["MEDIC"] and figures(tab) == "7 46 29"
  tab.click("Canals")
  expect earlier(tab) == ["Daily, 2027-01-07"]
}

test "today's daily becomes an earlier day at midnight, but only if it was played" {
  set_time_limit(120s)
  is_played = each(true, false)
  tab = open_with(Saved {})
  choose(tab, "Daily, 2027-03-01")
  if is_played { play(tab, "added") }
  tab.click("Canals")
  expect tab.count("Daily, 2027-03-01") == 1 and not tab.is_visible("Earlier days")
  tab.click("First Lift")
  wait(24h)
  tab.click("Canals")
  expect tab.texts(css(".today b")) == ["Daily, 2027-03-02"]
  expect tab.is_visible("Earlier days") == is_played
  expect earlier(tab).join("") == if is_played { "Daily, 2027-03-01" } else { "" }
}

// The 365 days before the page's first, newest first.
const year: List<Text> = time.Date { year: 2026, month: 3, day: 1 }.through(time.Date {
  year: 2027,
  month: 2,
  day: 28,
})
  .reversed()
  .map(day => "{day}")

fn open_after_a_year(width: Int, height: Int) -> BrowserTab {
  tab = open_with(save_of(year.map(id => (id, Trace.begun_again))))
  tab.resize(width, height)
  tab.click("Canals")
  tab
}

test "a year of earlier days moves no other canal, and few of them are drawn at first" {
  set_time_limit(300s)
  (width, height) = each((320, 568), (375, 667), (390, 844), (600, 960), (1280, 800), (1920, 1200))
  others = css(".today .choice, dialog > .canals .choice")
  fresh = open_tab("/", browser: "another")
  fresh.resize(width, height)
  fresh.click("Canals")
  tab = open_after_a_year(width, height)
  wait(1s)
  expect tab.count(others) == 13 and tab.bounding_boxes(others) == fresh.bounding_boxes(others)
  expect tab.is_visible("Earlier days") and earlier(tab).size <= 60
  frame = tab.bounding_box(css("dialog"))
  expect frame.y + frame.height <= F64(height) and not tab.overflows_horizontally(css("dialog"))
  one_line = tab.bounding_box(css("[aria-label='First Lift'] b")).height
  expect tab.bounding_boxes(css(".earlier b")).all(title => title.height <= one_line + 2.0)
}

test "a phone has two canals in a row, so the earlier days begin on its second screen" {
  set_time_limit(120s)
  tab = open_after_a_year(each(360, 375, 414), 667)
  for list in ["dialog > .canals", ".earlier"] {
    cards = tab.bounding_boxes(css("{list} .choice"))
    expect cards[0].y == cards[1].y and cards[1].y < cards[2].y
  }

  expect tab.bounding_box(css(".earlier h3")).y < 2.0 * 667.0
  expect not tab.overflows_horizontally(css("dialog"))
}

test "scrolling through a year of earlier days passes each in turn, and the oldest can be opened" {
  set_time_limit(300s)
  (width, height) = each((360, 700), (1280, 800))
  tab = open_after_a_year(width, height)
  var seen = Set<Text>()
  for _ in 0..100 {
    for title in earlier(tab) { seen.add(title) }
    if seen.size == year.size { break }
    tab.scroll_by(css("dialog"), 0.0, F64(height))
  }

  expect seen.keys() == year.map(id => "Daily, {id}")
  tab.click("Daily, 2026-03-01")
  expect logged(tab) == ["ADDED"]
}
