// What the review finds in each lot. remarks.stet puts it into words.
import ./best_play { is_winning_move }
import ./board { Side, Stall }
import ./book { Book }
import ./game { Coins, Game, total_coins }
import ./late_waits { LateWait, late_waits_of }
import ./lots { Lot, lots_of }
import ./mistakes { Mistake, are_mistakes_of_lot, mistakes_of }
import ./record { Record }
import ./rival { can_finish }

// A lot that has been sold and placed. `offer` is the position in which it was bought.
pub data Sale { lot: Lot, offer: Game, stall: Stall, mistakes: List<Mistake> }

// Whether this is the game's lot at this index, with the purchase and the stall that were played.
spec fn Sale.was_played(self, record: Record, index: Int) -> Bool {
  @lot.number() == index + 1
    and @lot.last_offer() <= record.moves.size
    and @lot.is_from(record)
    and @lot.stall == @stall
    and @offer == record.position(@lot.last_offer())
}

// The review has every lot that was placed, in order, each with just its own mistakes.
pub fn sales_of(book: Book, record: Record) -> List<Sale> {
  claim result.size == record.lots_done(record.moves.size)
  claim every index, sale in result {
    sale.was_played(record, index) and are_mistakes_of_lot(sale.mistakes, record, index + 1)
  }

  all_mistakes = mistakes_of(book, record)
  var sales = List<Sale>()
  for lot in lots_of(record) {
    stall = lot.stall else break
    own_mistakes = mistakes.in_lot(all_mistakes, lot.number())
    proof mistakes.are_filed_rightly(record, all_mistakes, own_mistakes, lot.number())
    sale = Sale { lot, offer: lot.lowest_offer(), stall, mistakes: own_mistakes }
    prove sale.was_played(record, lot.number() - 1)
    sales.push(sale)
  }

  sales
}

pub fn Sale.buyer(self) -> Side { @offer.turn }
pub fn Sale.once_paid(self) -> Game { @offer.after(:buy) }
pub fn Sale.once_placed(self) -> Game { @once_paid().after(:place(@stall)) }
fn Sale.is_overpaid(self) -> Bool { @mistakes.any(mistake => mistake.move == :buy) }

// A purchase that wasn't a mistake, though waiting would have saved `cost` coins.
pub data HighPrice { buyer: Side, price: Coins, cost: Int }

// A lot's report has all of these. The late waits and high prices are the costly bids, which the
// ledger lists and the logbook adds up. Each purchase is a mistake, a high price or fair.
pub type Finding = mistake(Mistake) | late_wait(LateWait) | high_price(HighPrice) | fair_purchase

// How many of the game's moves came before the one that a finding is about.
fn Sale.moves_before(self, finding: Finding) -> Int {
  match finding {
    :mistake(mistake) => mistake.move_count
    :late_wait(wait) => @lot.first_move + total_coins - wait.price
    :high_price(_) | :fair_purchase => @lot.first_move + total_coins - @lot.price
  }
}

// They're in the order played.
pub fn findings_of(book: Book, sale: Sale) -> List<Finding> {
  claim every at in 1..result.size {
    sale.moves_before(result[at - 1]) <= sale.moves_before(result[at])
  }

  // Only a purchase that wasted coins, and wasn't a mistake, is called a high price.
  claim every finding in result {
    if finding is :high_price(high) {
      high.cost == coins_wasted(book, sale) and high.cost > 0 and not sale.is_overpaid()
    }
  }

  var findings = sale.mistakes.map(mistake => Finding.mistake(mistake))
  for wait in late_waits_of(book, sale.lot) { findings.push(:late_wait(wait)) }
  if not sale.is_overpaid() {
    high = HighPrice { buyer: sale.buyer(), price: sale.lot.price, cost: coins_wasted(book, sale) }
    findings.push(if high.cost > 0 { :high_price(high) } else { :fair_purchase })
  }

  findings.sorted_by(finding => sale.moves_before(finding))
}

pub fn winning_stalls(book: Book, game: Game) -> List<Stall> {
  claim every stall: Stall { result.has(stall) == is_winning_move(game, :place(stall)) }

  game.board.free_stalls().filter(stall => book.wins_with(game, :place(stall)))
}

// Whether waiting here would let the rival buy at the very next price, and finish a row.
spec fn is_fatal_to_wait(offer: Game) -> Bool {
  if not offer.allows(:wait) or not offer.after(:wait).allows(:buy) { return false }
  paid = offer.after(:wait).after(:buy)
  any stall: Stall {
    paid.allows(:place(stall)) and paid.after(:place(stall)).winner() == offer.turn.rival()
  }
}

// How many more spare coins the buyer would have had by waiting. That alone never makes a purchase
// a mistake, since the same side may win either way.
pub fn coins_wasted(book: Book, sale: Sale) -> Int {
  claim result >= 0

  // A purchase wastes nothing if it was free, finished the row, or was the only way to win.
  claim if sale.lot.price == 0 or sale.once_placed().board.winner() is not none { result == 0 }
  claim if is_winning_move(sale.offer, :buy) and not is_winning_move(sale.offer, :wait) {
    result == 0
  }

  // Nobody is told that they'd have saved coins by letting the rival win on the spot.
  claim if is_fatal_to_wait(sale.offer) { result == 0 }

  if sale.lot.price == 0 or sale.once_placed().stage == :won { return 0 }
  if can_finish(sale.offer.after(:wait)) { return 0 }
  max(book.spare_after(sale.offer, :wait) - book.spare_after(sale.offer, :buy), 0)
}

pub fn mistake_count(sales: [Sale], side: Side) -> Int {
  sales.sum(sale => sale.mistakes.count(mistake => mistake.game.turn == side))
}

pub fn cost_of_bids(book: Book, sales: [Sale], side: Side) -> Int {
  sales.flat_map(sale => findings_of(book, sale)).sum(finding => match finding {
    :late_wait(wait) if wait.side() == side => wait.cost()
    :high_price(high) if high.buyer == side => high.cost
    else => 0
  })
}
