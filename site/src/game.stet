// The rules of the auction. Each lot is the right to place one stall.
import json { Json }
import ./board { Board, Side, Stall, Width }

pub const total_coins = 24

pub type Coins = Int where 0 <= it <= total_coins

pub type Stage = offered(price: Coins) | placing | won

pub type Move = buy | wait | place(stall: Stall)
pub Move is Json

// `turn` is the side that has to act, or once the game is won, the winner.
pub type Game {
  pub readonly board: Board,
  pub readonly red_coins: Coins,
  pub readonly blue_coins: Coins,
  pub readonly turn: Side,
  pub readonly stage: Stage,
}
  // The total number of coins never changes.
  claim @red_coins + @blue_coins == total_coins
  // The game is over just when a side has its row, and that side is the winner.
  claim if @stage == :won { @board.winner() == @turn } else { @board.winner() is none }
  // Red hears the first lot's opening price. The sides swap with each lot, and with each drop.
  claim if @stage is :offered(price) {
    (@turn == :red) == ((@board.taken_count() + total_coins - price) % 2 == 0)
  }

pub fn Game.new(width: Width, red_coins: Coins) -> Game {
  claim never panics
  claim result.board == Board { width } and result.board.taken_count() == 0
  claim result.purse(:red) == red_coins and result.purse(:blue) == 24 - red_coins
  claim result.turn == :red and result.stage == :offered(24)

  open_lot(Board { width }, red_coins)
}

// The price starts at every coin in the market, so nobody could want to pay more.
pub fn open_lot(board: Board, red_coins: Coins) -> Game {
  blue_coins = total_coins - red_coins
  match board.winner() {
    some(side) => Game { board, red_coins, blue_coins, turn: side, stage: :won }
    none => Game { board, red_coins, blue_coins, turn: opener(board), stage: :offered(total_coins) }
  }
}

// The sides take turns to hear a lot's first price, and Red hears the first lot's.
pub fn opener(board: Board) -> Side {
  if board.taken_count() % 2 == 0 { :red } else { :blue }
}

pub fn Game.purse(self, side: Side) -> Coins {
  if side == :red { @red_coins } else { @blue_coins }
}

pub fn Game.winner(self) -> Side? {
  if @stage == :won { @turn } else { none }
}

pub fn Game.allows(self, move: Move) -> Bool {
  match (@stage, move) {
    (:offered(price), :buy) => price <= @purse(@turn)
    (:offered(price), :wait) => price > 0
    (:placing, :place(stall)) => @board.is_free(stall)
    else => false
  }
}

pub fn Game.after(self, move: Move) -> Game {
  require @allows(move)
  claim never panics

  match (@stage, move) {
    (:offered(price), :buy) => {
      paid_by_red = if @turn == :red { price } else { -price }
      (red_coins, blue_coins) = (@red_coins - paid_by_red, @blue_coins + paid_by_red)
      Game { ..self, red_coins, blue_coins, stage: :placing }
    }
    (:offered(price), :wait) => Game { ..self, turn: @turn.rival(), stage: :offered(price - 1) }
    (_, :place(stall)) => open_lot(@board.with_stall(@turn, stall), @red_coins)
    else => never
  }
}

// What the side to act has to do when the auction leaves it no choice.
pub fn Game.forced_move(self) -> Move? {
  claim (result is none) == (@allows(:buy) == @allows(:wait))
  claim if result is some(move) { @allows(move) }

  :offered(price) = @stage else return none
  if price == 0 { return :buy }
  if price > @purse(@turn) { return :wait }
  none
}

pub spec fn Game.differs_only_in_coins(self, other: Game) -> Bool {
  @board == other.board and @turn == other.turn and @stage == other.stage
}

// Whether this is the other position's lot, with the same purses, on offer at this price.
pub spec fn Game.is_offer_of(self, other: Game, price: Coins) -> Bool {
  @board == other.board and @red_coins == other.red_coins and @stage == :offered(price)
}

// Each price that's still to come in this lot if both sides wait, and the position at it.
pub fn Game.offers(self) -> List<(Coins, Game)> {
  claim never panics
  claim result.size == if @stage is :offered(price) { price + 1 } else { 0 }
  claim every drops, (price, offer) in result {
    price == result.size - 1 - drops and offer.is_offer_of(self, price)
  }

  var offers = List<(Coins, Game)>(), game = self
  while game.stage is :offered(price) {
    offers.push((price, game))
    if price == 0 { break }
    game = game.after(:wait)
  }

  offers
}

pub proof fn buying_needs_the_price(game: Game, price: Coins) {
  require game.stage == :offered(price)
  claim game.allows(:buy) == (price <= game.purse(game.turn))
}

// The buyer pays the price to the rival, never more than they hold, and gets the placement.
pub proof fn buyer_pays_rival(game: Game, price: Coins) {
  require game.stage == :offered(price) and game.allows(:buy)

  spec sold = game.after(:buy)
  claim price <= game.purse(game.turn)
  claim sold.purse(game.turn) == game.purse(game.turn) - price
  claim sold.purse(game.turn.rival()) == game.purse(game.turn.rival()) + price
  claim sold.turn == game.turn and sold.stage == :placing and sold.board == game.board
}

// Waiting offers the lot to the rival for one coin less.
pub proof fn waiting_drops_one_coin(game: Game, price: Coins) {
  require game.stage == :offered(price) and price > 0
  claim game.allows(:wait)
  claim game.after(:wait).stage == :offered(price - 1)
  claim game.after(:wait).turn != game.turn and game.after(:wait).board == game.board
}

pub proof fn any_free_stall_may_be_taken(game: Game, stall: Stall) {
  claim game.allows(:place(stall)) == (game.stage == :placing and game.board.is_free(stall))
}

// The stall goes to the buyer. That ends the game if it makes a row, and otherwise opens a new lot.
pub proof fn placing_ends_lot(game: Game, stall: Stall) {
  require game.allows(:place(stall))

  spec next = game.after(:place(stall))
  claim game.stage == :placing and next.board == game.board.with_stall(game.turn, stall)
  claim next.winner() == next.board.winner()
  claim next.stage == :won or next.stage == :offered(total_coins)
  claim next.board.taken_count() == game.board.taken_count() + 1

  // A placement never hands the game to the rival, and no side opens two lots running.
  claim if next.stage == :won { next.turn == game.turn } else { next.turn != opener(game.board) }
}

// At zero, the side to act can take the placement even with an empty purse, and can't do otherwise.
pub proof fn zero_must_be_taken(game: Game, move: Move) {
  require game.stage == :offered(0)
  claim game.allows(move) == (move == :buy)
}

// Nobody ever loses a coin, except by a purchase of their own.
pub proof fn only_buying_costs(game: Game, move: Move, side: Side) {
  require game.allows(move)
  claim game.after(move).purse(side) >= game.purse(side) or (move == :buy and game.turn == side)
}
