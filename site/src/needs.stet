// A position's need is the fewest coins with which Red can force a win from it. With fewer, Blue
// can force one.
import ./best_play { best_play_winner }
import ./board { Board, Side, Stall }
import ./game { Coins, Game, open_lot, opener, total_coins }

part needs_lemmas

// This is the need of a position that no purse can win.
pub const hopeless = total_coins + 1

pub type Need = Int where 0 <= it <= hopeless

pub fn favorite(need: Need, red_coins: Coins) -> Side {
  if red_coins >= need { :red } else { :blue }
}

// The fewest coins with which this side can force a win, given Red's need.
pub fn need_of(side: Side, red_need: Need) -> Need {
  claim every purse: Coins {
    red_coins = if side == :red { purse } else { total_coins - purse }
    (purse >= result) == (favorite(red_need, red_coins) == side)
  }

  if side == :red { red_need } else { hopeless - red_need }
}

pub fn need_when_won(winner: Side) -> Need {
  if winner == :red { 0 } else { hopeless }
}

// What a position will need once its lot has been paid for, by who bought it.
pub data Stakes { if_red_places: Need = hopeless, if_blue_places: Need = 0 }

// Counts one more free stall, given the need once it's Red's and the need once it's Blue's.
pub fn Stakes.with_choice(self, as_red: Need, as_blue: Need) -> Stakes {
  Stakes {
    if_red_places: min(@if_red_places, as_red),
    if_blue_places: max(@if_blue_places, as_blue),
  }
}

// Red needs the price as well if Red is the buyer, and can count on receiving it if Blue is.
pub fn Stakes.need_if_sold(self, buyer: Side, price: Coins) -> Need {
  match buyer {
    :red => min(@if_red_places + price, hopeless)
    :blue => max(@if_blue_places - price, 0)
  }
}

// Each side buys or waits, whichever suits it.
pub fn Stakes.need_if_offered(self, turn: Side, price: Coins) -> Need {
  claim result == offer_need(self, turn, price)

  buying = @need_if_sold(turn, price)
  if price == 0 { return buying }
  waiting = @need_if_offered(turn.rival(), price - 1)
  if turn == :red { min(buying, waiting) } else { max(buying, waiting) }
}

// Whether this is the board's need as a lot opens on it.
pub spec fn is_need(board: Board, need: Need) -> Bool {
  opaque
  every coins: Coins {
    best_play_winner(open_lot(board, coins)) == favorite(need, coins)
  }
}

// Whether these are the board's stakes, if only the stalls from `first` on could be placed.
pub spec fn are_stakes(board: Board, first: Int, stakes: Stakes) -> Bool {
  opaque
  every coins: Coins {
    has_winning_stall(board, first, :red, coins) == (coins >= stakes.if_red_places)
      and has_winning_stall(board, first, :blue, coins) == (coins < stakes.if_blue_places)
  }
}

pub spec fn has_winning_stall(board: Board, first: Int, side: Side, red_coins: Coins) -> Bool {
  any stall: Stall {
    stall >= first
      and board.is_free(stall)
      and best_play_winner(open_lot(board.with_stall(side, stall), red_coins)) == side
  }
}

// A lemma can't look inside recursive code, so `need_if_offered` has this twin.
pub spec fn offer_need(stakes: Stakes, turn: Side, price: Coins) -> Need {
  buying = stakes.need_if_sold(turn, price)
  if price == 0 { return buying }
  waiting = offer_need(stakes, turn.rival(), price - 1)
  if turn == :red { min(buying, waiting) } else { max(buying, waiting) }
}
