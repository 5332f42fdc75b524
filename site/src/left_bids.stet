// A person who plays the computer can leave a bid, and the clock then waits and buys for them.
import ./game { Coins }
import ./record { Record }
import ./session

// `record` is the game as far as the bid has been carried.
data LeftBid { record: Record, price: Coins }

var last_left: LeftBid? = none

// The prices at which a bid can be left.
pub live biddable: List<Coins> = session.game.offers()
  .filter(((_, offer)) => session.setup.is_you(offer.turn) and offer.allows(:buy))
  .map(((price, _)) => price)

// The price of the bid that's waiting, if there is one.
pub live current: Coins? = @biddable.first_where(price => @last_left == bid_on_this_lot(price))

fn bid_on_this_lot(price: Coins) -> LeftBid { LeftBid { record: session.record, price } }

pub fn toggle(price: Coins) {
  @last_left = if @current == price { none } else { bid_on_this_lot(price) }
}

// Follows each change to the game, whichever tab made it. A bid lasts while the price falls, and
// anything else ends it for good.
pub fn carry() {
  left = @last_left.take() else return
  if session.record.has_only_waits_since(left.record) { @last_left = bid_on_this_lot(left.price) }
}
