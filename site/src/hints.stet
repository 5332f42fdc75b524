// What the price book has to say about the choices in a position.
import ./best_play { best_play_winner, is_winning_move }
import ./board { Stall }
import ./book { Book }
import ./game { Coins, Game }
import ./needs { Need }

// The coins that the buyer would need after taking a stall, and whether the buyer holds them.
pub data StallHint { need: Need, wins: Bool }

// This is empty unless a buyer is placing.
pub fn for_stalls(book: Book, game: Game) -> Map<Stall, StallHint> {
  claim every stall: Stall { result.has(stall) == game.allows(:place(stall)) }
  claim every stall, hint in result {
    hint.wins == is_winning_move(game, :place(stall))
      and hint.wins == (game.purse(game.turn) >= hint.need)
  }

  var hints = Map<Stall, StallHint>()
  for stall in game.board.free_stalls() {
    if not game.allows(:place(stall)) { continue }
    need = book.need(game.after(:place(stall)), game.turn)
    hints[stall] = StallHint { need, wins: book.wins_with(game, :place(stall)) }
  }

  hints
}

// The prices from here down at which a purchase would leave its buyer a forced win.
pub fn winning_prices(book: Book, game: Game) -> List<Coins> {
  claim if game.stage is :offered(asked) {
    every price: Coins {
      every offer: Game {
        if offer.is_offer_of(game, price) {
          result.has(price) == (price <= asked and is_winning_move(offer, :buy))
        }
      }
    }
  } else {
    result.is_empty()
  }

  offers = game.offers()
  prove every price: Coins {
    every offer: Game {
      if offer.is_offer_of(game, price) and price < offers.size {
        offers[offers.size - 1 - price] == (price, offer)
      }
    }
  }

  offers.filter(((_, offer)) => book.wins_with(offer, :buy)).map(((price, _)) => price)
}

pub fn for_bid(book: Book, game: Game) -> Text {
  spec buying_wins = is_winning_move(game, :buy)
  spec waiting_wins = is_winning_move(game, :wait)
  claim (result == "Buying and waiting both keep a forced win.") == (buying_wins and waiting_wins)
  claim result.starts_with("Buy now") == (buying_wins and not waiting_wins)
  claim result.starts_with("Wait") == (waiting_wins and not buying_wins)

  // A side is told that it has no forced win just when that's so.
  claim if game.stage is :offered(_) {
    result.starts_with("There’s no forced win") == (best_play_winner(game) != game.turn)
  }

  describe_bid(book.wins_with(game, :buy), book.wins_with(game, :wait))
}

table describe_bid(buying_wins: Bool, waiting_wins: Bool) -> Str {
  true  | true  => "Buying and waiting both keep a forced win."
  true  | false => "Buy now to keep a forced win."
  false | true  => "Wait. Buying here gives up a forced win."
  false | false => "There’s no forced win from here. Hope for a slip."
}
