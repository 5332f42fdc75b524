// What it means for a side to be able to force a win. This is never run. It's the standard that the
// price book, the review and the best computer rival are proved against.
import ./board { Side }
import ./game { Game, Move }

// The side to act wins if any move that the rules allow leaves it the winner.
pub spec fn best_play_winner(game: Game) -> Side {
  decreases (room_left(game), offers_left(game))

  if game.stage == :won { return game.turn }
  prove every move: Move {
    if game.allows(move) { is_nearer_end(game.after(move), game) }
  } by {
    moves_toward_end(game, move)
  }

  can_win = any move: Move {
    game.allows(move) and best_play_winner(game.after(move)) == game.turn
  }

  if can_win { game.turn } else { game.turn.rival() }
}

// Whether the side to act can force a win by starting with this move.
pub spec fn is_winning_move(game: Game, move: Move) -> Bool {
  game.allows(move) and best_play_winner(game.after(move)) == game.turn
}

// Every move makes one of these two smaller, so every game comes to an end.
spec fn room_left(game: Game) -> Int { 65_535 - Int(game.board.red | game.board.blue) }

spec fn offers_left(game: Game) -> Int {
  if game.stage is :offered(price) { price + 1 } else { 0 }
}

spec fn is_nearer_end(later: Game, game: Game) -> Bool {
  room_left(later) < room_left(game)
    or (later.board == game.board and offers_left(later) < offers_left(game))
}

proof fn moves_toward_end(game: Game, move: Move) {
  require game.allows(move)
  claim is_nearer_end(game.after(move), game)
}
