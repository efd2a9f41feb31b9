// Earlier days in Canals. The page's clock starts on 1 March 2027.
import random
import test_tabs { BrowserTab, css, open_blank_tab, wait }
import ./helpers { barge_is_at, choose, figures, levels, logged, play, stars }

with test_tabs

fn open_with(save: Str) -> BrowserTab {
  tab = open_blank_tab()
  tab.store(:local, "alphabet-canal-locks", save)
  tab.visit("/")
  tab
}

fn earlier(tab: BrowserTab) -> List<Text> { tab.texts(css(".earlier .choice b")) }

test "an earlier day's voyage is listed, resumed, finished and scored" {
  set_time_limit(120s)
  tab = open_with(`{"current":"first_lift","words":{"2027-01-07":["MEDIC"]}}`)
  tab.click("Canals")
  expect tab.is_visible("Earlier days") and earlier(tab) == ["Daily, 2027-01-07"]
  expect stars(tab, ".earlier") == "0 of 3 stars" and tab.count(css(".best")) == 0
  tab.click("Daily, 2027-01-07")
  expect logged(tab) == ["MEDIC"] and figures(tab) == "7 46 29" and barge_is_at(tab, 210, 300)
  for word in ["ceded", "abbey"] { play(tab, word) }
  expect tab.is_visible("A perfect passage!") and figures(tab) == "29 24 29"
  tab.click("Canals")
  expect stars(tab, ".earlier") == "3 of 3 stars" and tab.texts(css(".best")) == ["best 29"]
  expect tab.is_visible("0 of 36 stars")
}

// What a save may have for one day.
table Trace   | words: Str? | best: Str? {
  unopened    | none        | none
  opened      | `[]`        | none
  begun       | `["ADDED"]` | none
  tried_again | `[]`        | `{"spent":40,"stars":1}`
  begun_again | `["ADDED"]` | `{"spent":30,"stars":2}`
  best_alone  | none        | `{"spent":20,"stars":3}`
}

// These are newest first. The first is tomorrow, as after a flight west, and the second is today.
const dates: List<Text> = [
  "2027-03-02", "2027-03-01", "2027-02-28", "2027-02-09", "2027-01-31", "2026-12-31", "2025-10-01",
]

fn save_of(days: [(Text, Trace)]) -> Text {
  words = days.filter_map(((id, trace)) => "\"{id}\":{try trace.words}").join(",")
  bests = days.filter_map(((id, trace)) => "\"{id}\":{try trace.best}").join(",")
  "\{\"current\":\"first_lift\",\"words\":\{{words}},\"bests\":\{{bests}}}"
}

// Each date gets each kind of trace in turn, and they're saved in no particular order.
test "every daily up to today that has a saved word or a best can be opened, and no other is listed" {
  set_time_limit(300s)
  turn = each(0..Trace.all.size)
  days = List.filled_by(dates.size, i => (dates[i], Trace.all[(i + turn) % Trace.all.size]))
  var saved = copy days + [("otter_holt", Trace.begun_again), ("gone", Trace.begun_again)]
  var rng = random.new(turn)
  rng.shuffle(edit saved)
  tab = open_with(save_of(saved))

  played = days[2..].filter(((_, trace)) => trace is not (:unopened | :opened))
  tab.click("Canals")
  expect earlier(tab) == played.map(((id, _)) => "Daily, {id}")
  expect tab.texts(css(".today b")) == ["Daily, 2027-03-01"] and tab.is_visible("2 of 36 stars")
  for (id, trace) in days[1..2] + played {
    choice = "[aria-label='Daily, {id}']"
    (count, best) = match trace {
      :tried_again => (1, "best 40")
      :begun_again => (2, "best 30")
      :best_alone => (3, "best 20")
      else => (0, "")
    }

    expect stars(tab, choice) == "{count} of 3 stars"
    expect tab.texts(css("{choice} .best")).join("") == best
    tab.click("Daily, {id}")
    expect tab.texts(css(".briefing h2")) == ["Daily, {id}"]
    expect logged(tab).join("") == if trace is :begun | :begun_again { "ADDED" } else { "" }
    tab.click("Canals")
  }
}
