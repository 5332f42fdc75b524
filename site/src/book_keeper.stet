// The price book for the game that's being played: fetching it, and keeping it closed.
import ./book { Book }
import ./clerk { Clerk }
import ./game { Move }
import ./questions { may_give_up }
import ./session

pub var has_solver_failed = false

task work_out_book {
  restart on session.setup.hall

  @has_solver_failed = false
  outcome = await Clerk.work_out(session.setup.hall.width)
  @has_solver_failed = outcome is not :finished
}

// This is none until the book for this game's market has been worked out.
live rivals_book: Frozen<Book>? = if clerk.latest_book?.width == session.game.board.width {
  clerk.latest_book
} else {
  none
}

pub live is_ready = @rivals_book is not none

// The views get no book while it's closed, so they have nothing to give away.
pub live book: Frozen<Book>? = if session.is_book_closed { none } else { @rivals_book }

// The computer plays by the book even while that's closed, and has no move until it's ready.
pub fn rivals_move() -> Move? {
  (try session.setup.rival).choose(try @rivals_book, session.game, session.record.seed)
}

pub fn open_book() {
  if await may_give_up("Open the book?") and session.is_book_closed {
    _ = session.save(session.record.opened())
  }
}
