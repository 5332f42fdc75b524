// A mistake is a move that turned a forced win into one for the rival. The review has no other
// kind.
import ./best_play { best_play_winner, is_winning_move }
import ./book { Book }
import ./game { Game, Move }
import ./record { Record }

// `move_count` is how many moves came before this one.
pub type Mistake { pub readonly game: Game, pub readonly move: Move, pub readonly move_count: Size }
  claim @game.allows(@move) and not is_winning_move(@game, @move)
  // A purchase is a mistake only if waiting would have won, and a wait only if buying would have.
  claim if @move == :buy { is_winning_move(@game, :wait) }
  claim if @move == :wait { is_winning_move(@game, :buy) }
  // Nobody is blamed for a bid that the rules forced on them, or for a game that was already lost.
  claim @game.forced_move() is none and best_play_winner(@game) == @game.turn

pub fn judge(book: Book, game: Game, move: Move, move_count: Size) -> Mistake? {
  require game.allows(move)
  claim (result is not none)
    == (best_play_winner(game) == game.turn and not is_winning_move(game, move))
  claim if result is some(mistake) { mistake.game == game and mistake.move == move }

  if book.spare_coins(game, game.turn) < 0 or book.wins_with(game, move) { return none }
  Mistake { game, move, move_count }
}

pub fn mistakes_of(book: Book, record: Record) -> List<Mistake> {
  positions = record.positions()
  var found = List<Mistake>()
  for index, move in record.moves {
    if judge(book, positions[index], move, index) is some(mistake) { found.push(mistake) }
  }

  found
}

pub fn Mistake.lot_number(self) -> Int { @game.board.taken_count() + 1 }
