// When the reckoning shows. The first canal's par is 11, and its limits are 21, 31 and 51.
import test_tabs { css, open_tab, role }
import ./helpers {
  Means, back_button, barge_is_at, bests, choose, draft, figures, logged, play, stars, struck_out,
  wasted,
}
import ./save_helpers {
  Saved, on_first_lift, open_with, open_with_text, progress_key, reckoning_key,
}

with test_tabs

test "the switch shows the reckoning, for every canal and tab, and outlasts a reload" {
  set_time_limit(120s)
  tab = open_tab("/")
  play(tab, "hedge")
  tab.type("Next word", "bag")
  expect figures(tab) == "15 36 11" and wasted(tab) == "" and struck_out(tab).is_empty()
  tab.click(role(:switch, "Reckoning"))
  expect tab.texts(css(".figures dt")) == ["Spent", "Left", "Par", "Forecast"]
  expect figures(tab) == "15 36 11 22" and wasted(tab) == "wastes 11"
  expect struck_out(tab) == ["up to 21"]
  for key in ["e", "l"] { tab.press(key) }
  expect draft(tab) == "BAGEL" and figures(tab) == "15 36 11 22" and wasted(tab) == "wastes 11"
  tab.reload()
  other = open_tab("/")
  expect tab.is_checked("Reckoning") and other.is_checked("Reckoning")
  choose(other, "Otter Holt")
  expect figures(other) == "0 42 10 10"
  other.click("Reckoning")
  expect not tab.is_checked("Reckoning") and figures(tab) == "15 36 11"
}

test "a limit that the forecast only meets isn't struck out" {
  tab = open_with(on_first_lift("FACED BEACH"))
  tab.click("Reckoning")
  expect figures(tab).ends_with(" 21") and struck_out(tab).is_empty()
}

test "it shows from the moment of arrival with the switch off, but not in a cheapest route" {
  tab = open_with(on_first_lift("DECAF"))
  tab.type("Next word", "abbot")
  expect figures(tab) == "5 46 11" and wasted(tab) == ""
  tab.click("Set levels")
  expect figures(tab) == "33 18 11 33" and wasted(tab) == "no waste, wastes 22"
  tab.reload()
  tab.click("Show a cheapest route")
  expect tab.count(css(".cheapest li")) == 2 and tab.count(css(".cheapest .waste")) == 0
  for is_on in [true, false] {
    tab.click("Reckoning")
    expect tab.is_checked("Reckoning") == is_on and wasted(tab) == "no waste, wastes 22"
  }
}

test "going back in one tab changes the reckoning in another" {
  set_time_limit(120s)
  tabs = [open_tab("/"), open_tab("/")]
  tabs[0].click("Reckoning")
  for word in ["banal", "cabal", "banal", "faced"] { play(tabs[0], word) }
  for tab in tabs {
    expect tab.texts(css(".drawn")) == ["0", "1", "12", "8"] and figures(tab) == "21 30 11 29"
    expect wasted(tab) == "wastes 1, wastes 1, wastes 12, wastes 4"
  }

  tabs[0].click(back_button(3))
  for is_reloaded in [false, true] {
    for tab in tabs {
      if is_reloaded { tab.reload() }
      expect logged(tab) == ["BANAL", "CABAL"] and figures(tab) == "1 50 11 13"
      expect barge_is_at(tab, 70, 330)
    }
  }
}

const two_voyages_and_a_best = Saved {
  current: "first_lift",
  words: [("2027-01-07", "MEDIC CEDED ABBEY"), ("first_lift", "HEDGE")],
  bests: [("2027-01-07", 29, 3)],
}

test "a save with no setting keeps its voyages and its best, with the switch off" {
  set_time_limit(120s)
  tab = open_with(two_voyages_and_a_best)
  expect logged(tab) == ["HEDGE"] and not tab.is_checked("Reckoning") and wasted(tab) == ""
  choose(tab, "Daily, 2027-01-07")
  expect wasted(tab) == "no waste, no waste, no waste"
  tab.click(back_button(2))
  expect logged(tab) == ["MEDIC"] and figures(tab) == "7 46 29"
  expect bests(tab) == ["best 29"]
  tab.click("Canals")
  expect stars(tab, ".earlier") == "3 of 3 stars"
}

test "the switch leaves the save as it was, even one that can't be read" {
  save = each(two_voyages_and_a_best.text(), "not json")
  tab = open_with_text(save)
  for is_on in [true, false] {
    tab.click("Reckoning")
    expect tab.is_checked("Reckoning") == is_on
    expect tab.stored(:local, progress_key) == save
    expect tab.stored(:unsent, progress_key) is none
  }
}

test "a damaged setting counts as off, and costs no voyage" {
  tab = open_with(two_voyages_and_a_best)
  tab.store(:local, reckoning_key, "maybe")
  tab.reload()
  expect not tab.is_checked("Reckoning") and logged(tab) == ["HEDGE"]
}

test "however the switch is used, the page stays still, and Enter then plays the word" {
  set_time_limit(120s)
  means = each(Means.click, Means.tap, Means.space)  // Enter doesn't work a switch.
  tab = open_with(on_first_lift("BANAL CABAL ABACK BEACH ADAGE ADDED"))
  tab.resize(375, 667)
  tab.type("Next word", "faced")
  tab.scroll_by(css("main"), 0.0, 2000.0)
  field = tab.bounding_box("Next word")
  expect field.y + field.height < 0.0
  match means {
    :click => tab.click(css(".switch"))
    :tap => tab.tap("Reckoning")
    :enter | :space => tab.press_in("Reckoning", means.name)
  }

  expect tab.is_checked("Reckoning") and tab.is_focused("Next word")
  expect tab.bounding_box("Next word") == field
  tab.press("enter")
  expect logged(tab).last() == "FACED"
}
