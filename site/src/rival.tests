import ./game { Coins, open_lot }

fn winner_of(book: Book, red: Rival, blue: Rival, red_coins: Coins, seed: Int) -> Side {
  var game = Game(book.width, red_coins)
  while game.stage != :won {
    player = if game.turn == :red { red } else { blue }
    game = game.after(player.choose(book, game, u16(2 * seed + Int(game.turn))))
  }

  game.turn
}

fn red_wins_in_100(book: Book, red: Rival, blue: Rival, red_coins: Coins) -> Int {
  List
    .filled_by(100, seed => winner_of(book, red, blue, red_coins, seed))
    .count(side => side == :red)
}

test "Old Gannet always wins with just the coins that the book asks for" {
  (book, other) = (Book(3), each(Rival.pip, Rival.morag, Rival.gannet))
  expect red_wins_in_100(book, :gannet, other, 13) == 100
  expect red_wins_in_100(book, other, :gannet, 12) == 0
}

test "the stronger rival usually wins even when it starts a coin short" {
  book = Book(3)
  expect red_wins_in_100(book, :gannet, :morag, 12) > 60
  expect red_wins_in_100(book, :morag, :pip, 12) > 60
}

test "even Pip finishes a row, and buys to stop one from being finished" (seed: u16) {
  book = Book(2)
  rich = open_lot(Board { width: 2, blue: 0b0001 }, 0)
  expect Rival.pip.choose(book, rich, seed) == :buy
  expect rich.after(:buy).after(Rival.pip.choose(book, rich.after(:buy), seed)).winner() == :blue

  (_, threatened) = open_lot(Board { width: 2, blue: 0b0001 }, 12).offers()[13]
  expect threatened.turn == :red and Rival.pip.choose(book, threatened, seed) == :buy
}
