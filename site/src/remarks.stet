// The review's sentences, about what findings.stet has found.
import ./board { Side }
import ./book { Book }
import ./findings { Finding, HighPrice, Sale, winning_stalls }
import ./game { Game }
import ./late_waits { LateWait }
import ./mistakes { Mistake }
import ./needs
import ./record { Setup }

pub fn sale_summary(setup: Setup, sale: Sale) -> Text {
  paid = sale.lot.price.with_noun("coin", "coins")
  "{setup.name(sale.buyer())} paid {paid} for {sale.offer.board.name_of(sale.stall)}"
}

pub fn mistake_title(setup: Setup, mistake: Mistake) -> Text {
  name = setup.name(mistake.game.turn)
  match (mistake.game.stage, mistake.move) {
    (:offered(price), :buy) => "{name} overpaid at {price}"
    (:offered(price), _) => "{name} waited too long at {price}"
    else => "{name} took the wrong stall"
  }
}

pub fn mistake_reason(book: Book, mistake: Mistake) -> Text {
  game = mistake.game
  match mistake.move {
    :buy => "Buying left {funds(book, game.after(:buy), game.turn)}. Waiting would have kept a forced win."
    :wait => "Buying would have forced a win, leaving {funds(book, game.after(:buy), game.turn)}."
    :place(_) => {
      names = winning_stalls(book, game).map(stall => game.board.name_of(stall)).join(" or ")
      "It left {funds(book, game.after(mistake.move), game.turn)}. {names} would have kept a forced win."
    }
  }
}

// Why a purchase that isn't among the mistakes doesn't count as one.
pub fn purchase_defense(book: Book, sale: Sale) -> Text {
  left = funds(book, sale.once_paid(), sale.buyer())
  if sale.lot.price == 0 { return "At zero, the placement had to be taken." }
  if sale.once_placed().stage == :won { return "It finished the row, which is worth any price." }
  if book.wins_with(sale.offer, :buy) { return "Buying left {left}, enough to force a win." }
  "Buying left {left}, but waiting couldn’t have forced a win either."
}

pub fn late_wait_explanation(setup: Setup, wait: LateWait) -> Text {
  (name, whose) = (setup.name(wait.side()), setup.whose(wait.side()))
  cost = wait.cost().with_noun("coin", "coins")
  risen = if wait.need_after == needs.hopeless {
    "“no purse is enough”, which counts as {needs.hopeless}"
  } else {
    "{wait.need_after}"
  }

  "{name} let it drop at {wait.price}, which cost {cost}. {whose} need rose from {wait.need_before} to {risen}."
}

pub fn high_price_explanation(book: Book, sale: Sale, high: HighPrice) -> Text {
  cost = high.cost.with_noun("coin", "coins")
  "{purchase_defense(book, sale)} Against the need, waiting would have saved {cost}."
}

// The ledger's sentence about a finding, if that's a costly bid.
pub fn costly_bid_note(setup: Setup, finding: Finding) -> Text? {
  (side, bid, cost) = match finding {
    :late_wait(wait) => (wait.side(), "late wait at {wait.price}", wait.cost())
    :high_price(high) => (high.buyer, "high price of {high.price}", high.cost)
    :mistake(_) | :fair_purchase => return none
  }

  "{setup.whose(side)} {bid} cost {cost.with_noun("coin", "coins")}."
}

fn funds(book: Book, game: Game, side: Side) -> Text {
  (held, need) = (game.purse(side).with_noun("coin", "coins"), book.need(game, side))
  if need == needs.hopeless {
    "{held} where no purse was enough"
  } else {
    "{held} against a need of {need}"
  }
}
