// How the voyages, the bests and the Reckoning switch reach the browser's storage, and what's done
// when they can't.
import json { Json }
import storage
import ./progress { Progress }
import ./session { Session }

const save_key = "alphabet-canal-locks"
const switch_key = "alphabet-canal-locks-reckoning"

// This is kept in the area `:unsent`, which outlasts a browser that's killed.
data Save {
  progress: Progress,
  at: Moment,

  // How many words have ever been played on each canal. A tab that was asleep can tell by this that
  // one was played, even if it has been taken back since.
  plays: Map<Text, Int> = Map(),
}

Save is Json { is_saved = true }

// All that's kept in the browser. `on.outside_change` runs when a save turns up that this tab
// didn't make. `on.word_elsewhere` runs just before it, if another tab has played a word on the
// canal of this tab's last move since that move.
pub helper archive(on.word_elsewhere, on.outside_change) {
  var opened_at = Clock.now()

  // The player's progress is three layers, each laid over the one before it. At the bottom is what
  // earlier versions saved. It's only read, since a write as the page opens could replace what a
  // killed browser has yet to get back.
  live legacy_layer = storage.slot(save_key, Progress(), on.outside_change: hear_legacy())

  // Over that is the newest save from any tab. It isn't a `storage.slot`, since once a slot's save
  // has failed it no longer hears other tabs, and could only save again by overwriting their work.
  var saved_layer = read()

  // On top is what this tab has changed and failed to save. It's none if the last save worked.
  var unsaved_layer: Progress? = none

  pub live progress = unsaved_over(saved_over_legacy())

  fn saved_over_legacy() -> Progress {
    save = @saved_layer else return @legacy_layer.value
    @legacy_layer.value.overlaid(save.progress)
  }

  fn unsaved_over(take stored: Progress) -> Progress {
    if @unsaved_layer is some(unsaved) { stored.overlaid(unsaved) } else { stored }
  }

  // Nothing reads this, but a watch only listens for as long as a `live` holds it. Without it, this
  // tab wouldn't hear of another's saves, or of what a killed browser gets back.
  live listener = storage.watch(save_key, on.outside_change: hear_save())

  // If the save has gone or can't be read, there's nothing to follow.
  fn hear_save() {
    @saved_layer = read()
    if @saved_layer is not none { announce() }
  }

  fn hear_legacy() {
    if @legacy_layer.found is not none { announce() }
  }

  // The canal of this tab's last move, and how many words had been played on it by then.
  var last_move: (Text, Int)? = none

  fn announce() {
    if @last_move is some((id, plays)) and plays_on(id) != plays { on.word_elsewhere() }
    on.outside_change()
  }

  fn plays_on(id: Str) -> Int { @saved_layer?.plays.get(id) else 0 }

  // A save that turns up, but was made before this page opened, is what a killed browser had lost.
  pub live predates_page = @saved_layer is some(save) and save.at < @opened_at

  // Saves the session, and all that earlier saves failed to, on top of what any tab has saved.
  pub fn keep(session: Session) {
    read_before_writing()
    write(save_with(session))
  }

  // The same, for a session in which a word has just been played.
  pub fn keep_new_word(session: Session) {
    read_before_writing()
    var save = save_with(session)
    save.plays.get_or_insert(session.puzzle.id, 0) += 1
    write(save)
  }

  // Another tab may have saved so lately that this one hasn't heard.
  fn read_before_writing() {
    @saved_layer = read()
    if @saved_layer is none { set_aside_damaged() }
  }

  fn save_with(session: Session) -> Save {
    var recorded = copy @progress
    recorded.record(session)
    Save { progress: recorded, at: Clock.now(), plays: @saved_layer?.plays else Map() }
  }

  fn write(take save: Save) {
    id = copy save.progress.current
    if Storage.set(:unsent, save_key, json.encode(save)) {
      @saved_layer = save
      @unsaved_layer = none
      @is_warning = false
    } else {
      hold_back(save.progress)
    }

    @last_move = (id, plays_on(id))
  }

  // The notice comes for the first save that fails, and after that only for a new best.
  fn hold_back(refused: Progress) {
    if @unsaved_layer is none or refused.bests != @progress.bests { @is_warning = true }
    @unsaved_layer = refused.changes_from(saved_over_legacy())
  }

  // The switch has a slot of its own, so that using it never writes to the voyages and bests.
  live reckoning_switch = storage.slot(switch_key, false, shows_notice: false)
  pub live wants_reckoning = @reckoning_switch.value

  pub fn switch_reckoning(is_on: Bool) {
    @reckoning_switch.set(is_on)
    if @reckoning_switch.has_failed { @is_warning = true }
  }

  // Whether the notice of a failed save is showing.
  pub var is_warning = false

  pub fn dismiss_warning() { @is_warning = false }
}

fn read() -> Save? { json.try_decode<Save>(try Storage.get(:unsent, save_key)) }

// A save that can't be read is copied before it's replaced, if there's room, so that someone could
// mend it.
fn set_aside_damaged() {
  damaged = Storage.get(:unsent, save_key) else return
  _ = Storage.set(:unsent, "{save_key}.unread", damaged)
}

pub view SaveWarning(on.dismiss) {
  <div class="save-warning">
    <p popover="manual" role="alert" on.mount={Window.show_above_modals(element)}>
      <span>"Your changes couldn't be saved on this device."</span>
      <button class="plain" on.click={on.dismiss()}>"Dismiss"</button>
    </p>
  </div>
}
