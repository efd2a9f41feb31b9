// What a tab has to show when a save turns up that it didn't make.
import ./atlas { Puzzle }
import ./progress { Progress }
import ./session { Session }

// The canal whose saved voyage has to replace the session, or none if the session can stay.
pub fn canal_to_resume(saved: Progress, session: Session, is_recovering: Bool) -> Puzzle? {
  // What a killed browser had lost comes a moment after the page opens, maybe on another canal.
  if is_recovering and saved.last_open().id != session.puzzle.id { return saved.last_open() }

  // A save replaces all of a canal's words, so this tab has to take up what another played there.
  if saved.has_words_of(session) { none } else { session.puzzle }
}
