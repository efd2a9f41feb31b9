// Compares the page with a plain model of the rules in README.md, which calls none of its code.
import random
import test_tabs { BrowserTab, css, open_tab }
import ./helpers {
  back_button, bests, choose, drop_button, figures, is_warned, levels, logged, play, struck_out,
  style, wasted,
}
import ./save_helpers { Saved, open_with, save_elsewhere }

with test_tabs

table Site | title: Str   | start: Str | posted: Int | par: Int | spare: Int {
  first    | "First Lift" | "JCANALR"  | 6           | 11       | 40
  otter    | "Otter Holt" | "GOTTERY"  | 5           | 10       | 32
}

// These finish both canals for one, two or three stars, or strand the barge. The last isn't listed.
const spellings: List<Text> = ["DECAF", "CABAL", "ABBOT", "BEGIN", "BEFIT", "DROVE", "AAAAT"]

data Model { site: Site, words: List<Text> }
data Position { flight: Text, spent: Int, barge: Int }

fn Model.position(self) -> Position {
  var now = Position { flight: @site.start, spent: 0, barge: 0 }
  for word in @words {
    for i in 0..5 { now.spent += max(Int(word[i]) - Int(now.flight[i + 1]), 0) }
    now.flight = "{Char(@site.start[0])}{word}{Char(@site.start[6])}"
    while now.barge < 6
        and (Int(now.flight[now.barge]) - Int(now.flight[now.barge + 1])).abs() <= @site.posted {
      now.barge += 1
    }
  }

  now
}

fn Model.after(self, word: Str) -> Position {
  Model { site: @site, words: copy @words + [Text(word)] }.position()
}

fn Model.allows(self, word: Str) -> Bool {
  next = @after(word)
  word != "AAAAT" and next.flight != @position().flight and next.spent <= @site.par + @site.spare
}

// The rows, counting from 1, whose words left the barge where it was.
fn Model.idle_rows(self) -> List<Int> {
  stops = List.filled_by(
    @words.size + 1,
    count => Model { site: @site, words: @words[..count] }.position().barge,
  )
  List.filled_by(@words.size, i => i + 1).filter(number => stops[number] == stops[number - 1])
}

fn Model.without(self, number: Int) -> Model {
  var shorter = Model { site: @site, words: [] }
  for i, word in @words {
    if i + 1 != number and word != shorter.position().flight[1..6] { shorter.words.push(word) }
  }

  shorter
}

fn Model.stars(self, spent: Int) -> Int {
  over = spent - @site.par
  if over * 4 <= @site.spare { 3 } else if over * 2 <= @site.spare { 2 } else { 1 }
}

// The least water to the summit from each position that the spellings can reach. These come from a
// separate search of words.txt.
table least_to_finish(site: Site, word: Str, barge: Int) -> Int {
  _      | _       | 6 => 0
  :first | "CANAL" | 0 => 11
  :first | "ABBOT" | 0 => 10
  :first | "ABBOT" | 3 => 6
  :first | "BEFIT" | 0 => 6
  :first | "BEFIT" | 4 => 1
  :first | "BEGIN" | 0 => 6
  :first | "CABAL" | 0 => 12
  :first | "CABAL" | 4 => 10
  :first | "DECAF" | 5 => 6
  :first | "DROVE" | _ => 7
  :otter | "OTTER" | 0 => 10
  :otter | "ABBOT" | _ => 13
  :otter | "BEFIT" | 4 => 6
  :otter | "BEGIN" | 5 => 6
  :otter | "CABAL" | 4 => 18
  :otter | "CABAL" | 5 => 14
  :otter | "DECAF" | 5 => 18
  :otter | "DROVE" | _ => 15
  _      | _       | _ => panic("the spellings don't lead here")
}

fn Model.forecast_after(self, count: Int) -> Int {
  then = Model { site: @site, words: @words[..count] }.position()
  then.spent + least_to_finish(@site, then.flight[1..6], then.barge)
}

fn Model.wastes(self) -> Text {
  List
    .filled_by(@words.size, i => @forecast_after(i + 1) - @forecast_after(i))
    .map(waste => if waste == 0 { "no waste" } else { "wastes {waste}" })
    .join(", ")
}

// What the browser keeps, for all of its tabs.
data Kept {
  current: Site = :first,
  words: Map<Site, List<Text>> = Map(),
  bests: Map<Site, (Int, Int)> = Map(),
  is_switched_on: Bool = false,
}

fn Kept.resume(self, site: Site) -> Model { Model { site, words: @words.get(site) else [] } }

fn Kept.save(edit self, model: Model) {
  @current = model.site
  @words[model.site] = model.words
  now = model.position()
  if now.barge == 6 and now.spent < (@bests.get(model.site)?.0 else 999) {
    @bests[model.site] = (now.spent, model.stars(now.spent))
  }
}

fn compare(tab: BrowserTab, model: Model, is_switched_on: Bool) {
  now = model.position()
  left = model.site.par + model.site.spare - now.spent
  expect tab.texts(css(".briefing h2")) == [model.site.title]
  expect levels(tab) == now.flight and logged(tab) == model.words
  expect tab.is_checked("Reckoning") == is_switched_on
  expect tab.count(css("button", text: "Drop")) == model.idle_rows().size

  at_best = model.forecast_after(model.words.size)
  limits = [4, 2, 1].map(part => model.site.par + model.site.spare / part)
  if is_switched_on or now.barge == 6 or at_best > now.spent + left {
    expect figures(tab) == "{now.spent} {left} {model.site.par} {at_best}"
    expect wasted(tab) == model.wastes()
    expect struck_out(tab) == limits.filter(limit => at_best > limit).map(limit => "up to {limit}")
  } else {
    expect figures(tab) == "{now.spent} {left} {model.site.par}" and wasted(tab) == ""
    expect struck_out(tab)
      == limits.filter(limit => now.spent > limit).map(limit => "up to {limit}")
  }

  expect style(tab, ".barge") == "translate: {70 + 140 * now.barge}px;"
  expect tab.count(css(".award .earned")) == if now.barge == 6 { model.stars(now.spent) } else { 0 }
}

fn compare_bests(tab: BrowserTab, kept: Kept) {
  scores = Site.all.filter_map(site => kept.bests.get(site))
  tab.click("Canals")
  expect tab.texts(css(".best")) == scores.map(best => "best {best.0}")
  expect tab.texts(css(".tally")) == ["{scores.sum(best => best.1)} of 36 stars"]
  tab.click("Close")
}

// Most words that are picked move the barge, or few voyages would ever arrive.
fn pick_word(edit rng: random.Rng, model: Model) -> Text {
  useful = spellings.filter(
    word => model.allows(word) and model.after(word).barge > model.position().barge
  )
  choices = if useful.is_empty() or rng.below(4) == 0 { spellings } else { useful }
  choices[rng.below(choices.size)]
}

// A tab has only a canal of its own. The voyage on it is the one that the browser keeps, so a step
// in either tab goes on from every step before it. A walk takes some ten seconds in Chromium, so
// there are only a few, from fixed seeds.
test "two tabs that play, undo, go back, restart, switch, choose and reload agree with a model" {
  set_time_limit(300s)
  var rng = random.new(each(1, 2)), kept = Kept {}
  tabs = [open_tab("/"), open_tab("/")]
  var sites = [Site.first, Site.first], brought_back = 0

  // The words that each tab's Undo would bring back.
  var wiped: List<List<Text>> = [[], []]
  for _ in 0..72 {
    who = rng.below(2)
    tab = tabs[who]
    var model = kept.resume(sites[who])
    match rng.below(12) {
      0 | 1 | 5 | 11 if not wiped[who].is_empty() => {
        tab.click("Undo")
        model.words = replace(edit wiped[who], [])
        kept.save(model)
        brought_back += 1
      }
      0 if not model.words.is_empty() => {
        tab.click("Undo")
        _ = model.words.pop()
        kept.save(model)
      }
      1 if not model.words.is_empty() => {
        tab.click("Restart")
        wiped[who] = replace(edit model.words, [])
        kept.save(model)
      }
      2 | 3 => {
        site = Site.all[rng.below(2)]
        choose(tab, site.title)
        wiped[who].clear()
        model = kept.resume(site)
        kept.save(model)
      }
      4 => {
        tab.reload()
        wiped[who].clear()
        model = kept.resume(kept.current)
      }
      5 if not model.words.is_empty() => {
        number = 1 + rng.below(model.words.size)
        tab.click(back_button(number))
        while model.words.size >= number { _ = model.words.pop() }
        kept.save(model)
      }
      6 => {
        tab.click("Reckoning")
        kept.is_switched_on = not kept.is_switched_on
      }
      else => if model.position().barge < 6 {
        word = pick_word(edit rng, model)
        play(tab, word)
        if model.allows(word) {
          model.words.push(word)
          kept.save(model)
          for i, site in sites {
            if site == model.site { wiped[i].clear() }
          }
        }
      } else {
        compare_bests(tabs[1 - who], kept)
        tab.click("Try again")
        wiped[who] = replace(edit model.words, [])
        kept.save(model)
      }
    }

    sites[who] = model.site
    for i, site in sites {
      compare(tabs[i], kept.resume(site), kept.is_switched_on)
      expect tabs[i].is_disabled("Undo") == (kept.resume(site).words + wiped[i]).is_empty()
    }
  }

  expect kept.bests.size == 2 and brought_back >= 1  // Or else this walk is too dull to show much.
  for tab in tabs { compare_bests(tab, kept) }
}

// These end at the summit, stranded and afloat, and each comes back to a word.
test "whichever row is dropped, both tabs agree with the model" {
  set_time_limit(300s)
  (site, id, texts) = each(
    (Site.first, "first_lift", "CABAL BEGIN CABAL DECAF CABAL"),
    (Site.otter, "otter_holt", "BEGIN CABAL DECAF CABAL DECAF CABAL"),
    (Site.otter, "otter_holt", "BEGIN CABAL BEGIN"),
  )
  model = Model { site, words: texts.words().list().map(text => Text(text)) }
  save = Saved { current: id, words: [(id, texts)] }
  tabs = [open_with(save), open_tab("/")]
  expect model.idle_rows().size >= 2
  for number in model.idle_rows() {
    save_elsewhere(tabs[0], save)
    for tab in tabs { compare(tab, model, false) }
    tabs[number % 2].click(drop_button(number))
    for tab in tabs { compare(tab, model.without(number), false) }

    var kept = Kept {}
    kept.save(model.without(number))
    compare_bests(tabs[0], kept)
  }
}

// A tab, with the words and bests that it has failed to save.
data Visitor { site: Site = :first, owed: Kept? = none }

// The words that are saved later stand, and so does the lower best.
fn Kept.under(self, later: Kept?) -> Kept {
  var both = copy self
  top = later else return both
  both.current = top.current
  for site, words in top.words { both.words[site] = words }
  for site, best in top.bests { both.bests[site] = min(best, both.bests.get(site) else best) }
  both
}

fn Kept.labels(self) -> List<Text> {
  Site.all.filter_map(site => "best {(try @bests.get(site)).0}")
}

// Returns whether that should bring the notice, if the last one was dismissed.
fn Visitor.save(edit self, model: Model, edit kept: Kept, is_full: Bool) -> Bool {
  shown = kept.under(@owed)
  var wanted = copy shown
  wanted.save(model)
  is_news = is_full and (@owed is none or wanted.bests != shown.bests)
  @site = model.site
  if is_full {
    wanted.words.retain((site, words) => words != kept.resume(site).words)
    @owed = wanted
  } else {
    kept = wanted
    @owed = none
  }

  is_news
}

// The third tab only looks on, so it shows what's saved.
test "while storage fills and empties, what a tab shows is saved, or else it has said so" {
  set_time_limit(600s)
  var rng = random.new(each(1, 2, 4)), kept = Kept {}, is_full = false, late_saves = 0
  tabs = [open_tab("/"), open_tab("/"), open_tab("/")]
  for tab in tabs { tab.set_frame_rate(2) }
  var visitors = [Visitor {}, Visitor {}, Visitor {}]
  for _ in 0..60 {
    who = rng.below(2)
    tab = tabs[who]
    edit visitor = visitors[who]
    var model = kept.under(visitor.owed).resume(visitor.site)
    if rng.below(5) == 0 {
      is_full = not is_full
      for other in tabs { other.set_storage_full(is_full) }
    }

    word = pick_word(edit rng, model)
    if rng.below(5) == 0 {
      site = Site.all[rng.below(2)]
      choose(tab, site.title)
      model = kept.under(visitor.owed).resume(site)
    } else if model.position().barge < 6 and model.allows(word) {
      play(tab, word)
      model.words.push(word)
    } else if not model.words.is_empty() {
      tab.click("Undo")
      _ = model.words.pop()
    } else {
      continue
    }

    if visitor.owed is not none and not is_full { late_saves += 1 }
    is_news = visitor.save(model, edit kept, is_full)
    expect is_warned(tab) == is_news
    if is_news { tab.click("Dismiss") }

    for i, seen in visitors {
      expect logged(tabs[i]) == kept.under(seen.owed).resume(seen.site).words
    }

    if model.position().barge == 6 { expect bests(tab) == kept.under(visitors[who].owed).labels() }
    if not is_full { expect bests(tabs[2]) == kept.labels() }
  }

  expect late_saves >= 3 and kept.bests.size == 2  // Or else this walk is too dull to show much.
}
