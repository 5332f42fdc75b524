// A game, cut into its lots.
import ./board { Stall }
import ./game { Coins, Game }
import ./record { Record }

// `first_move` counts the game's moves before this lot, and `price` is the lowest that it has
// reached.
pub data Lot { first_move: Size, opening: Game, price: Coins, stall: Stall? = none }

pub fn Lot.number(self) -> Int { @opening.board.taken_count() + 1 }

// There's always at least one. The last is still being sold, unless the game is over.
pub fn lots_of(record: Record) -> List<Lot> {
  var lots = List<Lot>()
  for index, game in record.positions() {
    at = game.board.taken_count()
    if game.stage is :offered(price) {
      if at == lots.size { lots.push(Lot { first_move: index, opening: game, price }) }
      lots[at].price = price
    }

    if record.moves.get(index) is some(:place(stall)) { lots[at].stall = stall }
  }

  lots
}
