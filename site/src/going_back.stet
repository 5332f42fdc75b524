// Going back to an earlier point of the game, by Take back or by a review's Replay.
import widgets/toasts
import ./mistakes { Mistake }
import ./record { Record }
import ./session

// Where Take back would lead, if it may be used.
pub live before_last_choice: Record? = if session.record.last_choice() is some(move_count) {
  session.record.taken_back(move_count)
} else {
  none
}

pub fn take_back() {
  if @before_last_choice is some(earlier) { _ = session.save(earlier) }
}

// A replay throws away the end of the game, so it can be undone for a while.
pub action replay(mistake: Mistake) {
  restart if running

  finished = copy session.record
  earlier = finished.taken_back(mistake.move_count) else return
  if not session.save(earlier) { return }

  // The notice is only clear of the stalls at the top of the page.
  Window.scroll("html", 0, 0)
  if await toasts.show_with_button("You’re back in lot {mistake.lot_number()}.", "Undo") {
    _ = session.save(finished)
  }
}

// Undo mustn't erase a game that has taken the replay's place, or another tab's moves.
pub fn withdraw_undo() { replay.stop() }
