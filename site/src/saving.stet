// How the voyages and bests reach the browser's storage, and what's done when they can't.
import json { Json }
import storage
import ./progress { Progress }
import ./session { Session }

const key = "alphabet-canal-locks"

// This is kept in the area `:unsent`, which outlasts a browser that's killed.
data Save {
  progress: Progress,
  at: Moment,

  // How many words have ever been played on each canal. A tab that was asleep can tell by this that
  // one was played, even if it has been taken back since.
  plays: Map<Text, Int> = Map(),
}

Save is Json { is_saved = true }

// This doesn't save through a `storage.slot`. Once a slot's save has failed, it no longer hears
// other tabs, so it could only save again by overwriting their work.
pub helper archive(on.outside_change) {
  var opened_at = Clock.now()
  var found = read()

  // Earlier versions saved here. It's only read, since a write as the page opens could replace what
  // a killed browser has yet to get back.
  live older = storage.slot(key, Progress(), on.outside_change: hear_older())

  // What this tab has changed and failed to save. It's none if the last save worked.
  var unsaved: Progress? = none

  pub live progress = if @unsaved is some(unsaved) { stored().overlaid(unsaved) } else { stored() }
  pub var is_warning = false

  // A save that turns up, but was made before this page opened, is what a killed browser had lost.
  pub live predates_page = @found is some(save) and save.at < @opened_at

  live other_tabs = storage.watch(key, on.outside_change: hear())

  fn stored() -> Progress {
    if @found is some(save) { @older.value.overlaid(save.progress) } else { @older.value }
  }

  pub fn plays_on(id: Str) -> Int { @found?.plays.get(id) else 0 }

  // If the save has gone or can't be read, there's nothing to follow.
  fn hear() {
    @found = read()
    if @found is not none { on.outside_change() }
  }

  fn hear_older() {
    if @older.found is not none { on.outside_change() }
  }

  // Saves the session, and all that earlier saves failed to, on top of what any tab has saved.
  pub fn keep(session: Session, has_new_word: Bool) {
    @found = read()
    if @found is none { set_aside_damaged() }
    var wanted = copy @progress
    wanted.record(session)
    var save = Save { progress: wanted, at: Clock.now(), plays: @found?.plays else Map() }
    if has_new_word { save.plays.get_or_insert(session.puzzle.id, 0) += 1 }
    if Storage.set(:unsent, key, json.encode(save)) {
      @found = save
      @unsaved = none
      @is_warning = false
    } else {
      if @unsaved is none or wanted.bests != @progress.bests { warn() }
      @unsaved = wanted.changes_from(stored())
    }
  }

  pub fn warn() { @is_warning = true }

  pub fn dismiss_warning() { @is_warning = false }
}

fn read() -> Save? { json.try_decode<Save>(try Storage.get(:unsent, key)) }

// A save that can't be read is copied before it's replaced, if there's room, so that someone could
// mend it.
fn set_aside_damaged() {
  damaged = Storage.get(:unsent, key) else return
  _ = Storage.set(:unsent, "{key}.unread", damaged)
}

pub view SaveWarning(on.dismiss) {
  <div class="save-warning">
    <p popover="manual" role="alert" on.mount={Window.show_above_modals(element)}>
      <span>"Your changes couldn't be saved on this device."</span>
      <button class="plain" on.click={on.dismiss()}>"Dismiss"</button>
    </p>
  </div>
}
