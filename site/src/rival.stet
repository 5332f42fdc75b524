// The computer's fishmongers. All three read the price book, but two of them misread it.
import json { Json }
import random
import ./best_play { best_play_winner, is_winning_move }
import ./board { Board, Side, Stall, full_market_has_winner }
import ./book { Book }
import ./game { Game, Move }

// A rival misjudges each lot by a number of coins from `most_timid` to `most_eager`, and each stall
// by up to `stall_error`.
pub table Rival | title: Str   | manner: Str                                       | most_timid: Int | most_eager: Int | stall_error: Int {
  pip           | "Pip"        | "A deckhand, who bids on a whim."                 | -3              | 6               | 2
  morag         | "Morag"      | "A sharp trader, who is often a coin or two out." | -2              | 3               | 0
  gannet        | "Old Gannet" | "Never lets a forced win slip."                   | 0               | 0               | 0
}

pub Rival is Json

// The same seed gives the same choices, so a rival keeps one opinion of a lot as its price falls.
pub fn Rival.choose(self, book: Book, game: Game, seed: u16) -> Move {
  require game.stage != :won, game.board.width == book.width
  claim never panics except ["deep recursion"]
  claim terminates
  claim game.allows(result)
  claim if self == :gannet and best_play_winner(game) == game.turn { is_winning_move(game, result) }

  var dice = random.new(Int(seed) * 16 + game.board.taken_count())
  if game.stage == :placing {
    return :place(pick_stall(book, game, @stall_error, edit dice))
  }

  if game.forced_move() is some(move) { return move }
  if self == :gannet and book.wins_with(game, :buy) != book.wins_with(game, :wait) {
    return if book.wins_with(game, :buy) { :buy } else { :wait }
  }

  eagerness = @most_timid + dice.below(@most_eager - @most_timid + 1)
  looks_cheap = book.spare_after(game, :buy) + eagerness > book.spare_after(game, :wait)
  if looks_cheap or can_finish(game) or can_finish(game.after(:wait)) { :buy } else { :wait }
}

// Whether the side to act could win at once by buying.
pub fn can_finish(game: Game) -> Bool {
  game.allows(:buy)
    and game.board.free_stalls().any(stall => finishes(game.board, game.turn, stall))
}

fn finishes(board: Board, side: Side, stall: Stall) -> Bool {
  board.with_stall(side, stall).winner() == side
}

fn pick_stall(book: Book, game: Game, error: Int, edit dice: random.Rng) -> Stall {
  require game.stage == :placing
  claim game.allows(:place(result))
  claim if error == 0 and best_play_winner(game) == game.turn {
    is_winning_move(game, :place(result))
  }

  proof full_market_has_winner(game.board)
  var best: Stall? = none, best_spare = 0, best_liking = 0
  for stall in 0..game.board.stall_count() {
    // With no error, the best so far is a winning stall if any so far is.
    invariant if best is some(chosen) {
      game.board.is_free(chosen)
        and if error == 0 { (best_spare >= 0) == is_winning_move(game, :place(chosen)) }
    }

    invariant every tried: Stall {
      if error == 0 and tried < stall and is_winning_move(game, :place(tried)) {
        best is not none and best_spare >= 0
      }
    }

    if not game.board.is_free(stall) { continue }
    if finishes(game.board, game.turn, stall) { return stall }
    spare = book.spare_after(game, :place(stall)) + dice.below(error + 1)
    liking = dice.below(1000)
    if best is none or (spare, liking) > (best_spare, best_liking) {
      (best, best_spare, best_liking) = (stall, spare, liking)
    }
  }

  best else panic("a market that nobody has won has a free stall")
}
