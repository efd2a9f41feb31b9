// How the voyages and bests reach the browser's storage, and what's done when they can't.
import json
import storage
import ./progress { Progress }
import ./session { Session }

const key = "alphabet-canal-locks"

// This doesn't save through a `storage.slot`. Once a slot's save has failed, it no longer hears
// other tabs, so it could only save again by overwriting their work.
pub helper archive(on.outside_change) {
  var found = read()

  // What this tab has changed and failed to save. It's none if the last save worked.
  var unsaved: Progress? = none

  pub live progress = if @unsaved is some(unsaved) { stored().overlaid(unsaved) } else { stored() }
  pub var is_warning = false

  live other_tabs = storage.slot(key, Progress(), on.outside_change: hear())

  fn stored() -> Progress { @found else Progress() }

  // If the save has gone or can't be read, there's nothing to follow.
  fn hear() {
    @found = read()
    if @found is not none { on.outside_change() }
  }

  // Saves the session, and all that earlier saves failed to, on top of what any tab has saved.
  pub fn keep(session: Session) {
    @found = read()
    var wanted = copy @progress
    wanted.record(session)
    if write(wanted) {
      @found = wanted
      @unsaved = none
      @is_warning = false
    } else {
      if @unsaved is none or wanted.bests != @progress.bests { warn() }
      @unsaved = wanted.changes_from(stored())
    }
  }

  pub fn warn() { @is_warning = true }

  pub fn dismiss_warning() { @is_warning = false }
}

fn read() -> Progress? { json.try_decode<Progress>(try Storage.get(:local, key)) }

fn write(wanted: Progress) -> Bool {
  // A save that can't be read is set aside, if there's room, so that someone could mend it.
  if read() is none and Storage.get(:local, key) is some(damaged) {
    _ = Storage.set(:local, "{key}.unread", damaged)
  }

  Storage.set(:local, key, json.encode(wanted))
}

pub view SaveWarning(on.dismiss) {
  <div class="save-warning">
    <p popover="manual" role="alert" on.mount={Window.show_above_modals(element)}>
      <span>"Your changes couldn't be saved on this device."</span>
      <button class="plain" on.click={on.dismiss()}>"Dismiss"</button>
    </p>
  </div>
}
