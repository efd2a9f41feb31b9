// The canal that's being played, the word that's being typed, and what each control does to them.
import time
import ./atlas { Puzzle }
import ./barge { drawn_barge }
import ./following
import ./pilot
import ./saving
import ./sketch { Draft, Sketch }
import ./word { Word, chamber_count, levels_in, spell }

pub live archive = saving.archive(on.word_elsewhere: end_offer(), on.outside_change: follow_save())
pub live bests = @archive.progress.bests

pub fn days_played_before(today: time.Date) -> List<time.Date> {
  @archive.progress.days_played_before(today)
}

pub var session = @archive.progress.resume(@archive.progress.last_open())

pub live puzzle = @session.puzzle
pub live voyage = @session.voyage
pub live par = @session.chart.par()
pub live stars = @session.stars()
pub live is_stranded = @session.is_stranded()
pub live forecast = @session.forecast()
pub live wastes = @session.wastes()
pub live shows_reckoning = @archive.wants_reckoning or @voyage.has_arrived() or @is_stranded

// The logbook scrolls to its newest word whenever this goes up. The voyage's length wouldn't do,
// since another voyage may have as many words.
pub var change_count = 0

// Until the voyage changes, the page may go back to the canal that a killed browser had open.
var is_as_opened = true

fn note_change() {
  @change_count += 1
  @is_as_opened = false
}

pub var draft: Draft = []
pub live outlook = Sketch.of(@voyage, @draft)

// What last happened to the draft, which decides what's said about it.
pub type DraftEvent = typed | refused | hinted
pub var draft_event = DraftEvent.typed

pub live shown_barge = drawn_barge(@voyage.barge())
pub live is_moored = @voyage.has_arrived() and not @shown_barge.is_moving

// The barge on the screen never gets ahead of the real one, and always catches up.
tested claim @shown_barge.place <= @voyage.barge()

tested claim @shown_barge.is_moving
  or (@shown_barge.place == @voyage.barge() and not @shown_barge.is_filling)

tested claim if @voyage.has_arrived() { @draft.is_empty() }

pub fn set_draft(text: Str) {
  typed = if @voyage.has_arrived() { [] } else { levels_in(text) }
  @draft = typed[..min(typed.size, chamber_count)]
  @draft_event = :typed
}

pub fn add_letter(letter: Str) { set_draft(spell(@draft) + letter) }

pub fn erase_letter() { set_draft(spell(@draft[..max(@draft.size - 1, 0)])) }

pub fn submit() {
  if @voyage.has_arrived() { return }
  from = @voyage.barge()
  typed = Word.of(@draft) else return refuse()
  @session.play(typed) catch _ { return refuse() }
  @archive.keep_new_word(@session)
  note_change()
  set_draft("")
  @shown_barge.sail(from, @voyage.barge())
}

fn refuse() { @draft_event = :refused }

pub live can_hint = not @voyage.has_arrived() and not @is_stranded

pub fn take_hint() {
  best = @session.best_word() else return
  @draft = pilot.hint(best, @draft)
  @draft_event = :hinted
  Window.focus("word")
}

pub fn undo() {
  @session.undo()
  @archive.keep(@session)
  settle()
}

pub fn go_back(row: Size) {
  @session.go_back(row)
  @archive.keep(@session)
  settle()
}

pub fn drop_word(row: Size) {
  @session.drop_word(row)
  @archive.keep(@session)
  settle()
}

pub fn start_over() {
  @session.start_over()
  @archive.keep(@session)
  settle()
}

// After starting over, Undo offers to bring the voyage back. The offer is part of the session, so
// it ends when a word is played here, and when a choice of canal or a reload makes a new session.
// `end_offer` ends it when another tab plays a word on this canal.
pub live can_bring_back = @session.wiped is not none

fn end_offer() {
  if @can_bring_back { @session.forget_wiped() }
}

pub fn open(chosen: Puzzle) {
  @session = @archive.progress.resume(chosen)
  @archive.keep(@session)
  settle()
}

fn follow_save() {
  is_recovering = @archive.predates_page and @is_as_opened
  followed = following.canal_to_resume(@archive.progress, @session, is_recovering) else return
  @session = @archive.progress.resume(followed)
  settle()
}

// Brings the screen straight to the voyage as it now stands, ready for a new word.
fn settle() {
  note_change()
  @shown_barge.skip_to(@voyage.barge())
  set_draft("")
  if not @voyage.has_arrived() { Window.focus("word") }
}
