// These lemmas follow `lots_of` through a game, a position at a time.
part of lots

spec fn are_lots_so_far(lots: [Lot], record: Record, index: Int) -> Bool {
  opaque

  require 0 <= index <= record.moves.size

  last = lots.last() else return false
  last.is_from(record)
    and last.number() == lots.size
    and is_current(last, record, index)
    and every at in 0..lots.size - 1 {
      lots[at].is_from(record) and lots[at].number() == at + 1 and lots[at].stall is not none
    }
}

// Whether the lot is up to date with this position, and with the move that was made in it.
spec fn is_current(lot: Lot, record: Record, at: Int) -> Bool {
  require 0 <= at <= record.moves.size

  game = record.position(at)
  match game.stage {
    :offered(_) => at == lot.last_offer() and lot.stall is none
    :placing => at == lot.last_offer() + 1
      and record.moves[at - 1] == :buy
      and game.board == lot.opening.board
      and (lot.stall is none) == (at == record.moves.size)
    :won => game.board.taken_count() == lot.number() and lot.stall is not none
  }
}

proof fn keeps_up(earlier: [Lot], lots: [Lot], record: Record, index: Size) {
  require index <= record.moves.size
  require if index == 0 { earlier.is_empty() } else { are_lots_so_far(earlier, record, index - 1) }

  spec game = record.position(index)
  spec at = game.board.taken_count()

  require if game.stage is :offered(price) {
    if at == earlier.size {
      lots == earlier + [Lot { first_move: index, opening: game, price }]
    } else {
      at < earlier.size and lots == earlier.with_item_at(at, Lot { ..earlier[at], price })
    }
  } else if record.moves.get(index) is some(:place(stall)) {
    at < earlier.size and lots == earlier.with_item_at(at, Lot { ..earlier[at], stall })
  } else {
    lots == earlier
  }

  claim are_lots_so_far(lots, record, index)

  each_lot_takes_a_stall(record, 0)
  if index > 0 {
    unfold are_lots_so_far(earlier, record, index - 1)
    unfold earlier[earlier.size - 1].is_from(record)
    moves_lot_along(record, index - 1)
  }

  if index < record.moves.size { moves_lot_along(record, index) }
}
