// The price book says how many coins any position needs, at any point in its auction.
import ./best_play { best_play_winner, is_winning_move }
import ./board { Board, Side, Width }
import ./game { Game, Move }
import ./needs { Need, Stakes, are_stakes, favorite, is_need, need_of, need_when_won }
import ./numbering
import ./solver

pub type Book { pub readonly width: Width, entries: List<u8> }
  claim solver.are_right(@width, @entries)
  claim solver.are_complete(@width, @entries)

pub fn Book.new(width: Width) -> Book {
  claim result.width == width
  claim never panics except ["deep recursion"]
  claim terminates

  Book { width, entries: solver.solve(width) }
}

// The fewest coins with which this side could force a win from here.
pub fn Book.need(self, game: Game, side: Side) -> Need {
  require game.board.width == @width
  claim (game.purse(side) >= result) == (best_play_winner(game) == side)

  // It's the exact figure, since that's so however else the coins might be shared.
  claim every other: Game {
    if other.differs_only_in_coins(game) {
      (other.purse(side) >= result) == (best_play_winner(other) == side)
    }
  }

  claim never panics except ["deep recursion"]
  claim terminates

  need_of(side, @red_need(game))
}

// The coins that a side holds beyond its need. It's negative if the side is short.
pub fn Book.spare_coins(self, game: Game, side: Side) -> Int {
  claim (result >= 0) == (best_play_winner(game) == side)

  game.purse(side) - @need(game, side)
}

// The spare coins that a move would leave to the side that makes it.
pub fn Book.spare_after(self, game: Game, move: Move) -> Int {
  require game.allows(move)
  claim (result >= 0) == is_winning_move(game, move)

  @spare_coins(game.after(move), game.turn)
}

pub fn Book.wins_with(self, game: Game, move: Move) -> Bool {
  require game.board.width == @width
  claim result == is_winning_move(game, move)
  claim never panics except ["deep recursion"]
  claim terminates

  game.allows(move) and @spare_after(game, move) >= 0
}

// A rough guide to a lot's price. Paying both costs the buyer and funds the rival, so a placement
// is worth half of the difference that it makes to the need.
pub fn Book.worth(self, board: Board) -> Int {
  require board.width == @width, board.winner() is none
  claim never panics except ["deep recursion"]
  claim terminates

  stakes = @stakes(board)
  (stakes.if_blue_places - stakes.if_red_places) / 2
}

fn Book.red_need(self, game: Game) -> Need {
  proved require game.board.width == @width
  claim every other: Game {
    if other.differs_only_in_coins(game) {
      best_play_winner(other) == favorite(result, other.red_coins)
    }
  }

  if game.stage == :won { return need_when_won(game.turn) }
  stakes = @stakes(game.board)
  proof needs.lot_is_decided(game.board, stakes)
  if game.stage is :offered(price) {
    stakes.need_if_offered(game.turn, price)
  } else {
    stakes.need_if_sold(game.turn, 0)
  }
}

fn Book.stakes(self, board: Board) -> Stakes {
  proved require board.width == @width, board.winner() is none
  claim are_stakes(board, 0, result)

  prove solver.has_next_entries(@entries, board)
  var stakes = Stakes {}
  proof needs.stakes_start(board)
  for stall in reverse 0..board.stall_count() {
    // The stakes are right for the stalls that have been tried so far.
    invariant are_stakes(board, stall, stakes)

    if board.is_free(stall) {
      as_red = @entry(board.with_stall(:red, stall))
      as_blue = @entry(board.with_stall(:blue, stall))
      proof needs.stakes_grow(board, stall, stakes, as_red, as_blue)
      stakes = stakes.with_choice(as_red, as_blue)
    }
  }

  stakes
}

fn Book.entry(self, board: Board) -> Need {
  require board.width == @width
  proved require solver.has_entry(@entries, board)
  claim is_need(board, result)

  @entries[numbering.number_of(board)]
}
