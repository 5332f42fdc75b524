// A late wait lets a price drop that the side could have paid, and raises that side's need, but
// gives up no forced win. So it costs coins without being a mistake.
import ./best_play { best_play_winner, is_winning_move }
import ./board { Side }
import ./book { Book }
import ./game { Coins, Game, total_coins }
import ./lots { Lot }
import ./needs { Need }

// `offer` is the position in which the side waited.
pub type LateWait {
  pub readonly offer: Game,
  pub readonly price: Coins,
  pub readonly need_before: Need,
  pub readonly need_after: Need,
}
  claim @offer.stage == :offered(@price) and @need_before < @need_after
  // The rules didn't force the wait, and it wasn't a mistake.
  claim @offer.allows(:buy) and @offer.allows(:wait) and @offer.forced_move() is none
  claim if best_play_winner(@offer) == @offer.turn { is_winning_move(@offer, :wait) }

pub fn LateWait.side(self) -> Side { @offer.turn }
pub fn LateWait.cost(self) -> Int { @need_after - @need_before }

// How far a wait raises the need of the side that makes it.
spec fn rise_in_need(book: Book, offer: Game) -> Int {
  book.need(offer.after(:wait), offer.turn) - book.need(offer, offer.turn)
}

spec fn is_late(book: Book, offer: Game) -> Bool {
  offer.allows(:buy)
    and rise_in_need(book, offer) > 0
    and (best_play_winner(offer) != offer.turn or is_winning_move(offer, :wait))
}

fn judge(book: Book, offer: Game, price: Coins) -> LateWait? {
  require offer.stage == :offered(price), price > 0
  claim (result is not none) == is_late(book, offer)
  claim if result is some(wait) {
    wait.offer == offer
      and wait.need_before == book.need(offer, offer.turn)
      and wait.cost() == rise_in_need(book, offer)
  }

  need_before = book.need(offer, offer.turn)
  need_after = book.need(offer.after(:wait), offer.turn)
  is_mistake = need_before <= offer.purse(offer.turn) < need_after
  if not offer.allows(:buy) or need_after <= need_before or is_mistake { return none }
  LateWait { offer, price, need_before, need_after }
}

// Whether this was a late wait at a price that the lot fell past, and costs just the rise in need.
spec fn LateWait.is_from(self, book: Book, lot: Lot) -> Bool {
  @offer.is_offer_of(lot.opening, @price)
    and @price > lot.price
    and @need_before == book.need(@offer, @offer.turn)
    and @cost() == rise_in_need(book, @offer)
}

// Whether the lot was offered in this position, and its side waited late.
spec fn is_late_in(book: Book, lot: Lot, offer: Game, price: Coins) -> Bool {
  offer.is_offer_of(lot.opening, price) and price > lot.price and is_late(book, offer)
}

// Whether this cost more than a wait at that price, or cost as much and came no later.
spec fn LateWait.covers(self, cost: Int, price: Coins) -> Bool {
  @cost() > cost or (@cost() == cost and @price >= price)
}

fn costliest(book: Book, lot: Lot, side: Side) -> LateWait? {
  require lot.opening.stage == :offered(total_coins), lot.opening.board.width == book.width
  claim if result is some(wait) { wait.offer.turn == side and wait.is_from(book, lot) }
  claim every offer: Game {
    if offer.stage is :offered(price)
        and is_late_in(book, lot, offer, price)
        and offer.turn == side {
      result is some(wait) and wait.covers(rise_in_need(book, offer), price)
    }
  }

  var worst: LateWait? = none
  for drops, (price, offer) in lot.opening.offers() {
    invariant if worst is some(wait) {
      wait.offer.turn == side and wait.is_from(book, lot) and wait.price > total_coins - drops
    }

    invariant every earlier: Game {
      if earlier.stage is :offered(asked)
          and asked > total_coins - drops
          and is_late_in(book, lot, earlier, asked)
          and earlier.turn == side {
        worst is some(wait) and wait.covers(rise_in_need(book, earlier), asked)
      }
    }

    if price <= lot.price or offer.turn != side { continue }
    late = judge(book, offer, price) else continue
    if late.cost() > (worst?.cost() else 0) { worst = late }
  }

  worst
}

// The late waits that the review notes, which are each side's costliest.
pub fn late_waits_of(book: Book, lot: Lot) -> List<LateWait> {
  require lot.opening.stage == :offered(total_coins), lot.opening.board.width == book.width
  claim every wait in result { wait.is_from(book, lot) }

  // They're in the order played, and no side has two.
  claim result.size <= 2
  claim if result.size == 2 {
    result[0].price > result[1].price and result[0].offer.turn != result[1].offer.turn
  }

  // A late wait is only left out for a costlier one by its side, or an equal one that came first.
  claim every offer: Game {
    if offer.stage is :offered(price) and is_late_in(book, lot, offer, price) {
      any wait in result {
        wait.offer.turn == offer.turn and wait.covers(rise_in_need(book, offer), price)
      }
    }
  }

  Side.all.filter_map(side => costliest(book, lot, side)).sorted_by(wait => -wait.price)
}
