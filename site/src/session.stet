// The game that's being played. It's saved at each move, and all tabs share it.
import storage
import widgets/toasts
import ./draft { Plain }
import ./game { Move }
import ./going_back
import ./keeping { kept }
import ./left_bids
import ./log_keeper
import ./logbook { match_to_enter }
import ./lots { lots_of }
import ./record { Record }
import ./retrying

const key = "game"
const default = Record {}

live slot = storage.slot(key, default, shows_notice: false)
live saved = kept<Plain<Record>>(@slot, key, default, on.outside_change: hear_other_tab())

pub live record = @saved.value
pub live setup = @record.setup
pub live game = @record.latest()
pub live lots = lots_of(@record)
pub live lot = @lots[@lots.size - 1]
pub live is_book_closed = @record.is_book_closed()

// Whether another tab made the last change to the game.
pub var is_watching = false

fn hear_other_tab() {
  @is_watching = true
  going_back.withdraw_undo()
  left_bids.carry()
  retrying.retry_soon()
}

// Saves what follows from the game that this tab has seen. If another tab has moved in the
// meantime, its game is kept instead, and this returns false.
pub fn save(next: Record) -> Bool {
  seen = @record
  is_saved = @saved.change(it => {
    if it.edited != seen { return false }
    it.edited = next
    true
  })

  retrying.retry_now()

  // Only the tab whose save stands enters a match.
  if is_saved and match_to_enter(seen, next) is some(decided) { log_keeper.enter(decided) }
  @is_watching = not is_saved
  left_bids.carry()
  is_saved
}

// A move is dropped if it's against the rules, or if another tab has moved in the meantime.
pub fn make(move: Move) {
  if @game.allows(move) { _ = save(@record.with_move(move)) }
}

// The new game's first drop is saved at once. That moves the old text to "game.unread", so a reload
// finds nothing to announce.
task announce_unreadable_save {
  if not @saved.is_unreadable { return }
  toasts.show("Your saved game couldn’t be read, so this is a new one.", duration: 10s)
  make(:wait)
}
