import ./board { Stall }
import ./helpers { random_moves }
import ./lots { lots_of }
import ./mistakes { mistakes_of }
import ./page_helpers { friends, record_of, red_wins_in_three, six_lots }
import ./record { Record, Setup }

// Each lot's late waits, as the side, the price and the two needs.
fn noted(red_coins: Coins, sales: [(Coins, Stall)]) -> List<Text> {
  book = Book(3)
  lots_of(record_of(Setup { ..friends, red_coins }, sales)).map(lot => {
    late_waits_of(book, lot)
      .map(wait => "{wait.side().title} at {wait.price}: {wait.need_before}-{wait.need_after}")
      .join(", ")
  })
}

test "a wait that's a mistake isn't also a late wait" {
  expect noted(12, six_lots) == ["Red at 4: 13-14", "", "", "", "", ""]
}

// Red's mistake at 2 raises its need by 5.
test "a side's costlier mistake doesn't hide its late wait" {
  expect noted(12, [(0, 4)])[0] == "Red at 4: 13-14"
}

test "only each side's costliest late wait is noted, in the order played" {
  expect noted(20, red_wins_in_three) == [
    "Red at 2: 11-16, Blue at 1: 9-16",
    "Red at 3: 7-11, Blue at 2: 14-20",
    "Red at 2: 2-8, Blue at 1: 17-25",
  ]
  expect noted(20, [(1, 4)])[0] == "Blue at 3: 11-14, Red at 2: 11-16"
}

// Red's need rises from 7 to 11 as it passes 3, but it only holds 2.
test "a price that the side couldn't pay is no late wait" {
  expect noted(12, [(10, 4), (2, 1)])[1] == "Blue at 4: 16-18"
}

test "the late waits agree with a plain walk through a game's moves" {
  book = Book(3)
  for seed in 0..100 {
    setup = Setup { ..friends, red_coins: seed % 25 }
    record = Record { setup, moves: random_moves(3, setup.red_coins, u16(seed)) }
    (games, lots, mistaken) = (record.positions(), lots_of(record), mistakes_of(book, record))
    var worst = List<(Game, Int)>()
    for at, move in record.moves {
      game = games[at]
      if move is :place(_) {
        found = late_waits_of(book, lots[game.board.taken_count()])
        expect found.map(wait => (wait.offer, wait.cost())) == worst
        worst.clear()
      }

      if move != :wait or game.forced_move() is not none { continue }
      if mistaken.any(mistake => mistake.move_count == at) { continue }
      cost = book.need(games[at + 1], game.turn) - book.need(game, game.turn)
      if cost > 0 and worst.all(((other, most)) => other.turn != game.turn or cost > most) {
        worst.retain(((other, _)) => other.turn != game.turn)
        worst.push((game, cost))
      }
    }
  }
}
