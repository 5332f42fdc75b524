// A game, cut into its lots.
import ./board { Stall }
import ./game { Coins, Game, total_coins }
import ./record { Record, each_lot_takes_a_stall, moves_lot_along }

part lots_lemmas

// `first_move` counts the game's moves before this lot, and `price` is the lowest that it has
// reached.
pub data Lot { first_move: Size, opening: Game, price: Coins, stall: Stall? = none }

pub fn Lot.number(self) -> Int { @opening.board.taken_count() + 1 }

// The position in which the lot was offered at its lowest price.
pub fn Lot.lowest_offer(self) -> Game {
  require @opening.stage == :offered(total_coins)
  claim result.is_offer_of(@opening, @price)

  (_, offer) = @opening.offers()[total_coins - @price]
  offer
}

// How many moves came before the lot's lowest price was offered.
pub spec fn Lot.last_offer(self) -> Int { @first_move + total_coins - @price }

// Whether the lot opened as it says, fell to its price, and if it has a stall, was bought at that
// price and placed there.
pub spec fn Lot.is_from(self, record: Record) -> Bool {
  opaque
  at = @last_offer()
  at <= record.moves.size
    and @opening == record.position(@first_move)
    and @opening.stage == :offered(total_coins)
    and record.position(at).is_offer_of(@opening, @price)
    and if @stall is some(stall) {
      at + 1 < record.moves.size
        and record.moves[at] == :buy
        and record.moves[at + 1] == :place(stall)
    }
}

// There's always at least one. The last is still being sold, unless the game is over.
pub fn lots_of(record: Record) -> List<Lot> {
  spec done = record.lots_done(record.moves.size)
  spec latest = record.position(record.moves.size)
  claim result.size >= 1 and result.size == done + if latest.stage == :won { 0 } else { 1 }
  claim every at, lot in result {
    lot.is_from(record) and lot.number() == at + 1 and (lot.stall is not none) == (at < done)
  }

  claim if latest.stage is :offered(price) { result[done].price == price }

  var lots = List<Lot>()
  for index, game in record.positions() {
    invariant if index == 0 { lots.is_empty() } else { are_lots_so_far(lots, record, index - 1) }

    spec earlier = lots
    proof if index < record.moves.size { moves_lot_along(record, index) }
    at = game.board.taken_count()
    if game.stage is :offered(price) {
      if at == lots.size { lots.push(Lot { first_move: index, opening: game, price }) }
      lots[at].price = price
    }

    if record.moves.get(index) is some(:place(stall)) { lots[at].stall = stall }
    proof keeps_up(earlier, lots, record, index)
  }

  proof each_lot_takes_a_stall(record, record.moves.size)
  proof unfold are_lots_so_far(lots, record, record.moves.size)
  lots
}
