// Whether the review is open, and the lots that it goes through.
import ./book_keeper
import ./findings { Sale, sales_of }
import ./record { Record }
import ./session

// The review is of one game, so any change to the game closes it.
var reviewed: Record? = none

pub live is_open = @reviewed == session.record

pub fn open() { @reviewed = session.record }

pub fn close() { @reviewed = none }

// This is empty until the game is over and its book is ready.
pub live sales: List<Sale> = if session.game.stage == :won and book_keeper.book is some(book) {
  sales_of(book, session.record)
} else {
  []
}
