import ./game { Coins }
import ./helpers { allowed_moves, random_moves }
import ./record { Hall }

// Searches the game itself, move by move, and knows nothing of needs.
fn searched_winner(edit known: Map<Game, Side>, game: Game) -> Side {
  if (game.winner() else known.get(game)) is some(side) { return side }
  can_win =
    allowed_moves(game).any(move => searched_winner(edit known, game.after(move)) == game.turn)
  winner = if can_win { game.turn } else { game.turn.rival() }
  known[game] = winner
  winner
}

// The search is only fast enough once few stalls are free. Before that, the book must still have an
// answer, and give the win to just one side.
fn expect_agreement(book: Book, edit known: Map<Game, Side>, seed: u16, most_free: Int) {
  red_coins: Coins = seed % 25
  var game = Game(book.width, red_coins)
  for move in random_moves(book.width, red_coins, seed) {
    game = game.after(move)
    expect book.spare_coins(game, :red) + book.spare_coins(game, :blue) == -1
    if game.board.free_stalls().size <= most_free {
      expect book.spare_coins(game, searched_winner(edit known, game)) >= 0
    }
  }
}

test "the small books agree with a plain search, all through a game" {
  set_time_limit(120s)
  book = Book(each(2, 3))
  var known = Map<Game, Side>()
  for seed in 0..200 { expect_agreement(book, edit known, u16(seed), 9) }
}

test "the large book answers all through a game, and agrees with a plain search near its end" {
  set_time_limit(180s)
  book = Book(4)
  expect book.need(Game(4, 12), :red) == Hall.large.red_need and book.need(Game(4, 12), :blue) == 13
  var known = Map<Game, Side>()
  for seed in 0..50 { expect_agreement(book, edit known, u16(seed), 6) }
}

expect Book(3).need(Game(3, 12), :red) == Hall.small.red_need
