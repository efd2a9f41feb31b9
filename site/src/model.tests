// A plain model of the rules in README.md, which calls none of the game's code. It goes from one
// voyage to what's saved, and then to tabs and their steps. walks.tests compares the page with it.

// `start` has the letters of the river, the five chambers and the summit.
pub table Site | title: Str   | start: Str | posted: Int | par: Int | spare: Int {
  first_lift   | "First Lift" | "JCANALR"  | 6           | 11       | 40
  otter_holt   | "Otter Holt" | "GOTTERY"  | 5           | 10       | 32
}

const unlisted = "AAAAT"

// These finish both canals for one, two or three stars, strand the barge, or are refused.
pub const spellings: List<Text> = ["DECAF", "CABAL", "ABBOT", "BEGIN", "BEFIT", "DROVE", unlisted]

pub data Voyage { site: Site, words: List<Text> }

// The barge is at 0 on the river, and at 6 on the summit.
pub data Position { flight: Text, spent: Int, barge: Int }

// Each word draws the steps that it raises, and the barge sails on until it meets a shut gate.
pub fn Voyage.position(self) -> Position {
  var now = Position { flight: @site.start, spent: 0, barge: 0 }
  for word in @words {
    for i in 0..5 { now.spent += max(Int(word[i]) - Int(now.flight[i + 1]), 0) }
    now.flight = "{Char(@site.start[0])}{word}{Char(@site.start[6])}"
    while now.barge < 6
        and (Int(now.flight[now.barge]) - Int(now.flight[now.barge + 1])).abs() <= @site.posted {
      now.barge += 1
    }
  }

  now
}

pub fn Voyage.has_arrived(self) -> Bool { @position().barge == 6 }

pub fn Voyage.reservoir(self) -> Int { @site.par + @site.spare }

pub fn Voyage.and_then(self, word: Str) -> Voyage {
  Voyage { site: @site, words: copy @words + [Text(word)] }
}

fn Voyage.first(self, count: Int) -> Voyage { Voyage { site: @site, words: @words[..count] } }

// A word is accepted if the barge hasn't arrived, and it's listed, isn't set and can be afforded.
pub fn Voyage.allows(self, word: Str) -> Bool {
  next = @and_then(word).position()
  not @has_arrived()
    and word != unlisted
    and next.flight != @position().flight
    and next.spent <= @reservoir()
}

// Three stars are for using at most a quarter of the spare, and two for at most half.
pub fn Voyage.stars(self) -> Int {
  over = @position().spent - @site.par
  if over * 4 <= @site.spare { 3 } else if over * 2 <= @site.spare { 2 } else { 1 }
}

// The forecast is the water spent, plus the least that could reach the summit.
pub fn Voyage.forecast(self) -> Int {
  now = @position()
  now.spent + least_to_finish(@site, now.flight[1..6], now.barge)
}

// This has each position that the spellings can reach. It comes from a separate search of
// words.txt.
table least_to_finish(site: Site, word: Str, barge: Int) -> Int {
  _           | _       | 6 => 0
  :first_lift | "CANAL" | 0 => 11
  :first_lift | "ABBOT" | 0 => 10
  :first_lift | "ABBOT" | 3 => 6
  :first_lift | "BEFIT" | 0 => 6
  :first_lift | "BEFIT" | 4 => 1
  :first_lift | "BEGIN" | 0 => 6
  :first_lift | "CABAL" | 0 => 12
  :first_lift | "CABAL" | 4 => 10
  :first_lift | "DECAF" | 5 => 6
  :first_lift | "DROVE" | _ => 7
  :otter_holt | "OTTER" | 0 => 10
  :otter_holt | "ABBOT" | _ => 13
  :otter_holt | "BEFIT" | 4 => 6
  :otter_holt | "BEGIN" | 5 => 6
  :otter_holt | "CABAL" | 4 => 18
  :otter_holt | "CABAL" | 5 => 14
  :otter_holt | "DECAF" | 5 => 18
  :otter_holt | "DROVE" | _ => 15
  _           | _       | _ => panic("the spellings don't lead here")
}

// A word's waste is how much it raised the forecast.
pub fn Voyage.wastes(self) -> List<Int> {
  List.filled_by(@words.size, i => @first(i + 1).forecast() - @first(i).forecast())
}

// The rows, counting from 1, whose words left the barge where it was, and so can be dropped.
pub fn Voyage.idle_rows(self) -> List<Int> {
  List
    .filled_by(@words.size, i => i + 1)
    .filter(row => @first(row).position().barge == @first(row - 1).position().barge)
}

// If the word after a dropped one only put the levels back, that goes too.
fn Voyage.without(self, row: Int) -> Voyage {
  var shorter = @first(0)
  for i, word in @words {
    if i + 1 != row and word != shorter.position().flight[1..6] { shorter.words.push(word) }
  }

  shorter
}

pub data Best { spent: Int, stars: Int }

// The canal that was open last, and each canal's words and best.
pub data Record {
  current: Site = :first_lift,
  words: Map<Site, List<Text>> = Map(),
  bests: Map<Site, Best> = Map(),
}

fn Record.voyage_on(self, site: Site) -> Voyage { Voyage { site, words: @words.get(site) else [] } }

// A best is the least water on which a canal has been finished, with the stars that it earned.
fn Record.offer_best(edit self, site: Site, best: Best) {
  if @bests.get(site) is some(held) and held.spent <= best.spent { return }
  @bests[site] = best
}

fn Record.enter(edit self, voyage: Voyage) {
  @current = voyage.site
  @words[voyage.site] = voyage.words
  if voyage.has_arrived() {
    @offer_best(voyage.site, Best { spent: voyage.position().spent, stars: voyage.stars() })
  }
}

// The words that are saved later stand, and so does the lower best.
fn Record.under(self, later: Record) -> Record {
  var both = Record { ..self, current: later.current }
  for site, words in later.words { both.words[site] = words }
  for site, best in later.bests { both.offer_best(site, best) }
  both
}

// A tab has no voyage of its own. It shows the one that's saved, unless it has failed to save one.
pub data Tab {
  site: Site = :first_lift,
  unsaved: Record? = none,
  is_warned: Bool = false,

  // The words that Undo would bring back.
  wiped: List<Text> = [],
}

// One browser. `who` is always a position in `tabs`.
pub data Model {
  tabs: List<Tab>,
  saved: Record = Record {},
  is_full: Bool = false,
  is_switched_on: Bool = false,
}

pub fn Model.record_in(self, who: Int) -> Record {
  if @tabs[who].unsaved is some(unsaved) { @saved.under(unsaved) } else { @saved }
}

pub fn Model.voyage_in(self, who: Int) -> Voyage { @record_in(who).voyage_on(@tabs[who].site) }

// The reckoning shows at the summit, when the barge is stranded, and when it's switched on.
pub fn Model.shows_reckoning(self, who: Int) -> Bool {
  voyage = @voyage_in(who)
  voyage.has_arrived() or voyage.forecast() > voyage.reservoir() or @is_switched_on
}

pub type Step =
  | play(Text)
  | undo
  | restart
  | try_again
  | go_back(row: Int)
  | drop(row: Int)
  | choose(Site)
  | reload
  | switch
  | dismiss

pub fn Model.apply(edit self, who: Int, step: Step) {
  voyage = @voyage_in(who)
  wiped = copy @tabs[who].wiped
  match step {
    :play(word) => if voyage.allows(word) { @save(who, voyage.and_then(word)) }
    :undo if not wiped.is_empty() => @save(who, Voyage { ..voyage, words: wiped })
    :undo => @save(who, voyage.first(voyage.words.size - 1))
    :restart | :try_again => {
      @save(who, voyage.first(0))
      @tabs[who].wiped = voyage.words
    }
    :go_back(row) => @save(who, voyage.first(row - 1))
    :drop(row) => @save(who, voyage.without(row))
    :choose(site) => @save(who, @record_in(who).voyage_on(site))
    :reload => @tabs[who] = Tab { site: @saved.current }
    :switch => @is_switched_on = not @is_switched_on
    :dismiss => @tabs[who].is_warned = false
  }

  // A word that any tab saves on a canal ends Undo's offer there.
  for i in 0..@tabs.size {
    if not @voyage_in(i).words.is_empty() { @tabs[i].wiped.clear() }
  }
}

// Each move or choice of canal is saved at once, with all that the tab has failed to save before.
// It also ends that tab's offer.
fn Model.save(edit self, who: Int, voyage: Voyage) {
  shown = @record_in(who)
  var wanted = copy shown
  wanted.enter(voyage)
  if not @is_full {
    @saved = wanted
    @tabs[who] = Tab { site: voyage.site }
    return
  }

  // The notice comes for the first save that fails, and again for each new best. The tab holds on
  // only to the words that it has changed.
  tab = @tabs[who]
  is_warned = tab.is_warned or tab.unsaved is none or wanted.bests != shown.bests
  wanted.words.retain((site, words) => words != @saved.voyage_on(site).words)
  @tabs[who] = Tab { site: voyage.site, unsaved: wanted, is_warned }
}
