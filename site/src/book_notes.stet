// The price book's notes on the game that's being played.
import ./book { Book }
import ./book_keeper
import ./game { Game }
import ./hints
import ./session
import ./settings

pub view BookNotes() {
  <section class="notes" aria-label="The price book">
    <header>
      <h3>"The price book"</h3>
      <label>
        <input
          type="checkbox"
          role="switch"
          checked={settings.shows_hints}
          disabled={session.is_book_closed}
          on.change={settings.toggle_hints()}
        />
        "Hints"
      </label>
    </header>
    if book_keeper.book is some(book) {
      <p class="worth">
        "This lot is worth about {book.worth(session.game.board).with_noun("coin", "coins")}."
      </p>
      if settings.shows_hints { <p class="hint">{hint(book, session.game)}</p> }
    } else {
      <div class="shut">
        if not book_keeper.is_ready and not book_keeper.has_solver_failed {
          <p class="row"><span class="spinner"></span>"Working out every position…"</p>
        } else if session.is_book_closed {
          <p>"The book is closed."</p>
        }
        if session.is_book_closed {
          <button class="small" on.click={await book_keeper.open_book()}>"Open the book"</button>
        }
      </div>
    }
  </section>
}

fn hint(book: Book, game: Game) -> Text {
  if game.stage == :placing { return "Each stall shows what its buyer would need." }

  if session.setup.is_person(game.turn) and game.allows(:buy) { return hints.for_bid(book, game) }
  "Buying at a starred price forces a win."
}
