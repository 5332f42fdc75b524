// What the price book has to say about the choices in a position.
import ./board { Stall }
import ./book { Book }
import ./game { Coins, Game }
import ./needs { Need }

// The coins that the buyer would need after taking a stall, and whether the buyer holds them.
pub data StallHint { need: Need, wins: Bool }

// This is empty unless a buyer is placing.
pub fn for_stalls(book: Book, game: Game) -> Map<Stall, StallHint> {
  var hints = Map<Stall, StallHint>()
  for stall in game.board.free_stalls() {
    if not game.allows(:place(stall)) { continue }
    need = book.need(game.after(:place(stall)), game.turn)
    hints[stall] = StallHint { need, wins: book.wins_with(game, :place(stall)) }
  }

  hints
}

// The prices from here down at which a purchase would leave its buyer a forced win.
pub fn winning_prices(book: Book, game: Game) -> List<Coins> {
  game.offers().filter(((_, offer)) => book.wins_with(offer, :buy)).map(((price, _)) => price)
}

pub fn for_bid(book: Book, game: Game) -> Text {
  describe_bid(book.wins_with(game, :buy), book.wins_with(game, :wait))
}

table describe_bid(buying_wins: Bool, waiting_wins: Bool) -> Str {
  true  | true  => "Buying and waiting both keep a forced win."
  true  | false => "Buy now to keep a forced win."
  false | true  => "Wait. Buying here gives up a forced win."
  false | false => "There’s no forced win from here. Hope for a slip."
}
