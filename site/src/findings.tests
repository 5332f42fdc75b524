import ./helpers { random_moves }
import ./needs
import ./page_helpers { friends, record_of }
import ./record { Setup }

test "a high price wastes coins, and neither a bargain nor a free placement does" {
  (price, wasted): (Coins, Int) = each((8, 4), (2, 0), (0, 0))
  book = Book(3)
  record = record_of(Setup { ..friends, red_coins: 20 }, [(price, 4)])
  expect coins_wasted(book, sales_of(book, record)[0]) == wasted
}

// Blue pays 7 to block, while Red holds either 6 coins or 5.
test "a block wastes no coins, unless the rival couldn't have paid the next price" {
  (red_coins, wasted): (Coins, Int) = each((11, 0), (10, 2))
  book = Book(3)
  record = record_of(Setup { ..friends, red_coins }, [(2, 4), (3, 7), (7, 1)])
  expect coins_wasted(book, sales_of(book, record)[2]) == wasted
}

test "the mistakes account for each change of fortune, from the favorite to the winner" {
  book = Book(3)
  for seed in 0..200 {
    setup = Setup { ..friends, red_coins: seed % 25 }
    record = Record { setup, moves: random_moves(3, setup.red_coins, u16(seed)) }
    var ahead = needs.favorite(13, setup.red_coins), position = record.positions()[0]
    for sale in sales_of(book, record) {
      expect sale.lot.opening == position
      position = sale.once_placed()
      for mistake in sale.mistakes {
        expect mistake.game.turn == ahead and mistake.game.board == sale.offer.board
        expect record.rewound(mistake.move_count).latest() == mistake.game
        ahead = ahead.rival()
      }
    }

    expect position == record.latest() and position.winner() == ahead
  }
}

// A lot's moves are its waits from the highest price down, then its purchase, and then its stall.
test "a lot's findings are in the order played, and none is left out" {
  book = Book(3)
  for seed in 0..200 {
    setup = Setup { ..friends, red_coins: seed % 25 }
    record = Record { setup, moves: random_moves(3, setup.red_coins, u16(seed)) }
    for sale in sales_of(book, record) {
      var expected = List<Finding>()
      for (price, offer) in sale.lot.opening.offers() + [(0, sale.once_paid())] {
        for wait in late_waits_of(book, sale.lot) {
          if wait.offer == offer { expected.push(:late_wait(wait)) }
        }

        if sale.mistakes.first_where(mistake => mistake.game == offer) is some(mistake) {
          expected.push(:mistake(mistake))
        } else if offer == sale.offer {
          cost = coins_wasted(book, sale)
          high = HighPrice { buyer: offer.turn, price, cost }
          expected.push(if cost == 0 { :fair_purchase } else { :high_price(high) })
        }
      }

      expect findings_of(book, sale) == expected
    }
  }
}
