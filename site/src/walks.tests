// Takes the same steps on the page and in model.tests, and compares every tab after each one. The
// walks run in Chromium and are slow, so there are only a few, from fixed seeds.
import random
import test_tabs { BrowserTab, css, open_tab }
import ./helpers {
  back_button, choose, drop_button, figures, is_warned, levels, logged, play, read_in_canals,
  struck_out, style, wasted,
}
import ./model { Model, Record, Site, Step, Tab, Voyage, spellings }
import ./save_helpers { Saved, open_with, save_elsewhere }

with test_tabs

fn take_step(tabs: [BrowserTab], edit model: Model, who: Int, step: Step) {
  tab = tabs[who]
  match step {
    :play(word) => play(tab, word)
    :undo => tab.click("Undo")
    :restart => tab.click("Restart")
    :try_again => tab.click("Try again")
    :go_back(row) => tab.click(back_button(row))
    :drop(row) => tab.click(drop_button(row))
    :choose(site) => choose(tab, site.title)
    :reload => tab.reload()
    :switch => tab.click("Reckoning")
    :dismiss => tab.click("Dismiss")
  }

  model.apply(who, step)
  for i in 0..tabs.size { compare(tabs, model, i) }
}

fn compare(tabs: [BrowserTab], model: Model, who: Int) {
  tab = tabs[who]
  voyage = model.voyage_in(who)
  site = voyage.site
  now = voyage.position()
  expect tab.texts(css(".briefing h2")) == [site.title]
  expect levels(tab) == now.flight and logged(tab) == voyage.words
  expect style(tab, ".barge") == "translate: {70 + 140 * now.barge}px;"
  expect tab.count(css(".award .earned")) == if voyage.has_arrived() { voyage.stars() } else { 0 }
  expect tab.count(css("button", text: "Drop")) == voyage.idle_rows().size
  expect tab.is_disabled("Undo") == (voyage.words.is_empty() and model.tabs[who].wiped.is_empty())
  expect tab.is_checked("Reckoning") == model.is_switched_on
  expect is_warned(tab) == model.tabs[who].is_warned

  water = "{now.spent} {voyage.reservoir() - now.spent} {site.par}"
  if model.shows_reckoning(who) {
    wastes = voyage.wastes().map(waste => if waste == 0 { "no waste" } else { "wastes {waste}" })
    expect figures(tab) == "{water} {voyage.forecast()}" and wasted(tab) == wastes.join(", ")
    expect struck_out(tab) == limits_below(site, voyage.forecast())
  } else {
    expect figures(tab) == water and wasted(tab) == ""
    expect struck_out(tab) == limits_below(site, now.spent)
  }
}

fn limits_below(site: Site, water: Int) -> List<Text> {
  limits = [4, 2, 1].map(part => site.par + site.spare / part)
  limits.filter(limit => limit < water).map(limit => "up to {limit}")
}

// This has to open Canals, so it isn't done after every step.
fn compare_bests(tabs: [BrowserTab], model: Model, who: Int) {
  record = model.record_in(who)
  bests = Site.all.filter_map(site => record.bests.get(site))
  expect read_in_canals(tabs[who], ".tally, .best")
    == ["{bests.sum(best => best.stars)} of 36 stars"] + bests.map(best => "best {best.spent}")
}

fn pick<T: Copy>(edit rng: random.Rng, choices: [T]) -> T { choices[rng.below(choices.size)] }

// Most words that are picked move the barge, or few voyages would ever arrive.
fn pick_word(edit rng: random.Rng, voyage: Voyage) -> Text {
  useful = spellings.filter(word => {
    voyage.allows(word) and voyage.and_then(word).position().barge > voyage.position().barge
  })

  choices = if useful.is_empty() or rng.below(4) == 0 { spellings } else { useful }
  pick(edit rng, choices)
}

// What the two-tab walk picks from, by how the tab's voyage stands. Repeats make a kind likelier.
type Kind = word | undo | restart | back | choose | reload | switch

const at_the_start: List<Kind> = [
  :word, :word, :choose, :choose, :reload, :word, :switch, :word, :word, :word, :word, :word,
]

const under_way: List<Kind> = [
  :undo, :restart, :choose, :choose, :reload, :back, :switch, :word, :word, :word, :word, :word,
]

const just_restarted: List<Kind> = [
  :undo, :undo, :choose, :choose, :reload, :undo, :switch, :word, :word, :word, :word, :undo,
]

fn pick_step(edit rng: random.Rng, model: Model, who: Int) -> Step {
  voyage = model.voyage_in(who)
  kinds = if not model.tabs[who].wiped.is_empty() {
    just_restarted
  } else if voyage.words.is_empty() {
    at_the_start
  } else {
    under_way
  }

  match pick(edit rng, kinds) {
    :word => if voyage.has_arrived() { :try_again } else { :play(pick_word(edit rng, voyage)) }
    :undo => :undo
    :restart => :restart
    :back => :go_back(1 + rng.below(voyage.words.size))
    :choose => :choose(pick(edit rng, Site.all))
    :reload => :reload
    :switch => :switch
  }
}

test "two tabs that play, undo, go back, restart, switch, choose and reload agree with a model" {
  set_time_limit(300s)
  var rng = random.new(each(1, 2)), model = Model { tabs: [Tab {}, Tab {}] }, brought_back = 0
  tabs = [open_tab("/"), open_tab("/")]
  for _ in 0..72 {
    who = rng.below(2)
    step = pick_step(edit rng, model, who)
    if step is :try_again { compare_bests(tabs, model, 1 - who) }
    if step is :undo and not model.tabs[who].wiped.is_empty() { brought_back += 1 }
    take_step(tabs, edit model, who, step)
  }

  expect model.saved.bests.size == 2 and brought_back >= 1  // Or else the walk is too dull.
  for who in 0..tabs.size { compare_bests(tabs, model, who) }
}

// A step that has to be saved, or none if a word was picked that would be refused at the start.
fn pick_saved_step(edit rng: random.Rng, voyage: Voyage) -> Step? {
  word = pick_word(edit rng, voyage)
  if rng.below(5) == 0 { return :choose(pick(edit rng, Site.all)) }
  if voyage.allows(word) { return :play(word) }
  if voyage.words.is_empty() { none } else { :undo }
}

test "while storage fills and empties, what a tab shows is saved, or else it has said so" {
  set_time_limit(600s)
  var rng = random.new(each(1, 2, 4)), late_saves = 0
  var model = Model { tabs: [Tab {}, Tab {}, Tab {}] }
  tabs = [open_tab("/"), open_tab("/"), open_tab("/")]
  onlooker = 2  // This tab takes no step, so it shows what's saved.
  for tab in tabs { tab.set_frame_rate(2) }
  for _ in 0..60 {
    who = rng.below(2)
    if rng.below(5) == 0 {
      model.is_full = not model.is_full
      for tab in tabs { tab.set_storage_full(model.is_full) }
    }

    step = pick_saved_step(edit rng, model.voyage_in(who)) else continue
    if model.tabs[who].unsaved is not none and not model.is_full { late_saves += 1 }
    take_step(tabs, edit model, who, step)
    if model.tabs[who].is_warned { take_step(tabs, edit model, who, :dismiss) }
    if model.voyage_in(who).has_arrived() { compare_bests(tabs, model, who) }
    if not model.is_full { compare_bests(tabs, model, onlooker) }
  }

  expect late_saves >= 3 and model.saved.bests.size == 2  // Or else the walk is too dull.
}

// These end at the summit, stranded and afloat, and each comes back to a word.
test "whichever row is dropped, both tabs agree with the model" {
  set_time_limit(300s)
  (site, texts) = each(
    (Site.first_lift, "CABAL BEGIN CABAL DECAF CABAL"),
    (Site.otter_holt, "BEGIN CABAL DECAF CABAL DECAF CABAL"),
    (Site.otter_holt, "BEGIN CABAL BEGIN"),
  )
  var start = Model { tabs: [Tab { site }, Tab { site }], saved: Record { current: site } }
  start.saved.words[site] = texts.words().list().map(text => Text(text))
  save = Saved { current: site.name, words: [(site.name, texts)] }
  tabs = [open_with(save), open_tab("/")]
  rows = start.voyage_in(0).idle_rows()
  expect rows.size >= 2
  for row in rows {
    save_elsewhere(tabs[0], save)
    var model = copy start
    for who in 0..tabs.size { compare(tabs, model, who) }
    take_step(tabs, edit model, row % 2, :drop(row))
    compare_bests(tabs, model, 0)
  }
}
