import random
import ./board { Width }
import ./game { Coins, Game, Move }

pub fn allowed_moves(game: Game) -> List<Move> {
  bids: List<Move> = [:buy, :wait]
  (bids + game.board.free_stalls().map(stall => Move.place(stall))).filter(
    move => game.allows(move)
  )
}

// The moves of a whole game between two careless players, who mostly wait.
pub fn random_moves(width: Width, red_coins: Coins, seed: u16) -> List<Move> {
  var dice = random.new(seed), game = Game(width, red_coins), moves = List<Move>()
  while game.winner() is none {
    choices = allowed_moves(game)
    move: Move = if game.allows(:wait) and dice.below(6) > 0 {
      :wait
    } else {
      choices[dice.below(choices.size)]
    }

    moves.push(move)
    game = game.after(move)
  }

  moves
}
