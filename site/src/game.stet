// The canal that's being played, and the word that's being typed.
import time
import ./atlas { Puzzle }
import ./barge { drawn_barge }
import ./pilot
import ./saving
import ./sketch { Draft, Sketch }
import ./word { Word, chamber_count, levels_in, spell }

pub live archive = saving.archive(on.outside_change: follow_save())
pub live bests = @archive.progress.bests

pub fn days_played_before(today: time.Date) -> List<time.Date> {
  @archive.progress.days_played_before(today)
}

fn last_open() -> Puzzle { atlas.find(@archive.progress.current) else atlas.tour[0] }

pub var session = @archive.progress.resume(last_open())

pub live puzzle = @session.puzzle
pub live voyage = @session.voyage
pub live par = @session.chart.par()
pub live stars = @session.stars()
pub live is_stranded = @session.is_stranded()
pub live forecast = @session.forecast()
pub live wastes = @session.wastes()
pub live shows_reckoning = @archive.wants_reckoning or @voyage.has_arrived() or @is_stranded

// How often the voyage has changed. Its length wouldn't do, since another may have as many words.
pub var change_count = 0

pub var draft: Draft = []
pub live outlook = Sketch.of(@voyage, @draft)

// What last happened to the draft, which decides what's said about it.
pub type DraftEvent = typed | refused | hinted
pub var draft_event = DraftEvent.typed

pub live shown_barge = drawn_barge(@voyage.barge())
pub live is_moored = @voyage.has_arrived() and not @shown_barge.is_moving

// The barge on the screen never gets ahead of the real one, and always catches up.
tested claim @shown_barge.place <= @voyage.barge()
tested claim @shown_barge.is_moving
  or (@shown_barge.place == @voyage.barge() and not @shown_barge.is_filling)
tested claim if @voyage.has_arrived() { @draft.is_empty() }

pub fn set_draft(text: Str) {
  typed = if @voyage.has_arrived() { [] } else { levels_in(text) }
  @draft = typed[..min(typed.size, chamber_count)]
  @draft_event = :typed
}

pub fn add_letter(letter: Str) { set_draft(spell(@draft) + letter) }

pub fn erase_letter() { set_draft(spell(@draft[..max(@draft.size - 1, 0)])) }

pub fn submit() {
  if @voyage.has_arrived() { return }
  from = @voyage.barge()
  typed = Word.of(@draft) else return refuse()
  @session.play(typed) catch _ { return refuse() }
  @archive.keep_new_word(@session)
  @change_count += 1
  set_draft("")
  @shown_barge.sail(from, @voyage.barge())
}

fn refuse() { @draft_event = :refused }

pub live can_hint = not @voyage.has_arrived() and not @is_stranded

pub fn take_hint() {
  best = @session.best_word() else return
  @draft = pilot.hint(best, @draft)
  @draft_event = :hinted
  Window.focus("word")
}

pub fn undo() {
  @session.undo()
  @archive.keep(@session)
  settle()
}

pub fn go_back(row: Size) {
  @session.go_back(row)
  @archive.keep(@session)
  settle()
}

pub fn drop_word(row: Size) {
  @session.drop_word(row)
  @archive.keep(@session)
  settle()
}

// Undo can bring the voyage back, until any tab plays a word on this canal.
pub live can_bring_back = @session.wiped is not none
var plays_when_wiped = 0

pub fn start_over() {
  @session.start_over()
  @archive.keep(@session)
  @plays_when_wiped = @archive.plays_on(@puzzle.id)
  settle()
}

pub fn open(chosen: Puzzle) {
  @session = @archive.progress.resume(chosen)
  @archive.keep(@session)
  settle()
}

// A save replaces all of a canal's words, so this tab has to take up what another has played there.
// What a killed browser had lost comes a moment after the page opens, and may be on another canal.
fn follow_save() {
  is_played_since = @archive.plays_on(@puzzle.id) != @plays_when_wiped
  if @can_bring_back and is_played_since { @session.forget_wiped() }

  shown = if @archive.predates_page and @change_count == 0 { last_open() } else { @puzzle }
  if shown.id == @puzzle.id and @archive.progress.has_words_of(@session) { return }
  @session = @archive.progress.resume(shown)
  settle()
}

// Brings the screen straight to the voyage as it now stands, ready for a new word.
fn settle() {
  @change_count += 1
  @shown_barge.skip_to(@voyage.barge())
  set_draft("")
  if not @voyage.has_arrived() { Window.focus("word") }
}
