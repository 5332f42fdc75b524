fn fallen_to(game: Game, price: Coins) -> Game {
  var now = game
  while now.stage != :offered(price) { now = now.after(:wait) }
  now
}

test "the sides alternate as the price falls, and the buyer pays the rival" {
  offer = fallen_to(Game(3, 12), 5)
  expect offer.turn == :blue
  sold = offer.after(:buy)
  expect (sold.purse(:red), sold.purse(:blue)) == (17, 7)
  expect not sold.allows(:buy) and not sold.allows(:wait) and not sold.allows(:place(9))

  next = sold.after(:place(4))
  expect next.board.owner(4) == :blue
  expect next.stage == :offered(24) and next.turn == :blue
  expect not fallen_to(next, 1).after(:buy).allows(:place(4))
}

test "a side may spend its whole purse, and no more" {
  expect fallen_to(Game(3, 10), 12).forced_move() == :wait
  expect fallen_to(Game(3, 10), 10).forced_move() is none
  expect fallen_to(Game(3, 10), 10).after(:buy).purse(:red) == 0
}

test "at zero even a penniless side takes the placement" {
  offer = fallen_to(Game(3, 0), 0)
  expect offer.turn == :red and offer.forced_move() == :buy
}

test "a finished row ends the game" (move: Move) {
  start = open_lot(Board { width: 2, blue: 0b0001 }, 12)
  end = fallen_to(start, 2).after(:buy).after(:place(1))
  expect start.winner() is none and end.winner() == :blue
  expect not end.allows(move)
}
