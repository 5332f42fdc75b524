import ./game { open_lot }
import ./board { Board }
import ./helpers { random_moves }
import ./mistakes { judge }
import ./page_helpers { friends, record_of }

fn first_sale(red_coins: Coins, price: Coins, stall: Stall) -> Sale {
  sales_of(Book(3), record_of(Setup { ..friends, red_coins }, [(price, stall)]))[0]
}

fn titles(sale: Sale) -> List<Text> { sale.mistakes.map(mistake => title(friends, mistake)) }

// On the small market, Red needs 13 coins at first, and 9 once it has the middle stall.
test "a purchase that gives up a forced win is a mistake" {
  sale = first_sale(14, 6, 4)
  expect titles(sale) == ["Red overpaid at 6"]
  expect reason(Book(3), sale.mistakes[0])
    == "Buying left 8 coins against a need of 9. Waiting would have kept a forced win."
}

test "the same price is no mistake with one more coin to pay it from" {
  sale = first_sale(15, 6, 4)
  expect titles(sale) == []
  expect defense(Book(3), sale) == "Buying left 9 coins against a need of 9, enough to force a win."
}

test "even the whole purse is no mistake if waiting would have lost too" {
  sale = first_sale(12, 12, 4)
  expect titles(sale) == []
  expect defense(Book(3), sale)
    == "Buying left 0 coins against a need of 9, but waiting couldn’t have forced a win either."
}

test "each side that passes up a bargain waited too long, and taking it at zero is no mistake" {
  expect titles(first_sale(12, 0, 4))
    == ["Blue waited too long at 3", "Red waited too long at 2", "Blue waited too long at 1"]
}

test "waiting too long quotes the purse and the need that buying would have left" {
  book = Book(3)
  expect first_sale(12, 0, 4).mistakes.map(mistake => reason(book, mistake)) == [
    "Buying would have forced a win, leaving 9 coins against a need of 8.",
    "Buying would have forced a win, leaving 10 coins against a need of 9.",
    "Buying would have forced a win, leaving 11 coins against a need of 8.",
  ]
}

test "a high price wastes coins, and neither a bargain nor a free placement does" {
  (price, wasted): (Coins, Int) = each((8, 4), (2, 0), (0, 0))
  expect coins_wasted(Book(3), first_sale(20, price, 4)) == wasted
}

expect defense(Book(3), first_sale(12, 0, 4)) == "At zero, the placement had to be taken."

test "a purchase that finishes the row wastes no coins, though the same price otherwise would" {
  (stall, wasted, words): (Stall, Int, Str) = each(
    (8, 0, "It finished the row, which is worth any price."),
    (2, 14, "Buying left 1 coin against a need of 0, enough to force a win."),
  )
  book = Book(3)
  record = record_of(Setup { ..friends, red_coins: 22 }, [(2, 4), (1, 0), (18, stall)])
  sale = sales_of(book, record)[2]
  expect coins_wasted(book, sale) == wasted and defense(book, sale) == words
}

// Blue pays 7 to block, while Red holds either 6 coins or 5.
test "a block wastes no coins, unless the rival couldn't have paid the next price" {
  (red_coins, wasted): (Coins, Int) = each((11, 0), (10, 2))
  book = Book(3)
  record = record_of(Setup { ..friends, red_coins }, [(2, 4), (3, 7), (7, 1)])
  expect coins_wasted(book, sales_of(book, record)[2]) == wasted
}

test "a good price and a bad stall blames the stall" {
  expect titles(first_sale(13, 4, 2)) == ["Red took the wrong stall"]

  // Only C3 finishes Red's row, and Blue will finish its own there if Red doesn't.
  paid = open_lot(Board { width: 3, red: 0b000_010_010, blue: 0b011_000_000 }, 24).after(:buy)
  mistake = judge(Book(3), paid, :place(0), 0) else panic("that's a mistake")
  expect reason(Book(3), mistake)
    == "It left 0 coins against a need of 13. C3 would have kept a forced win."
}

test "the mistakes account for each change of fortune, from the favorite to the winner" {
  book = Book(3)
  for seed in 0..200 {
    setup = Setup { ..friends, red_coins: seed % 25 }
    record = Record { setup, moves: random_moves(3, setup.red_coins, u16(seed)) }
    var ahead = needs.favorite(13, setup.red_coins), position = record.positions()[0]
    for sale in sales_of(book, record) {
      expect sale.lot.opening == position
      position = sale.once_placed()
      for mistake in sale.mistakes {
        expect mistake.game.turn == ahead and mistake.game.board == sale.offer.board
        expect record.rewound(mistake.move_count).latest() == mistake.game
        ahead = ahead.rival()
      }
    }

    expect position == record.latest() and position.winner() == ahead
  }
}

test "any game has all its remarks, and no purchase wastes more than it cost" {
  book = Book(3)
  for seed in 0..200 {
    setup = Setup { ..friends, red_coins: seed % 25 }
    record = Record { setup, moves: random_moves(3, setup.red_coins, u16(seed)) }
    for sale in sales_of(book, record) {
      expect coins_wasted(book, sale) <= sale.lot.price and book.worth(sale.offer.board) >= 0
      if not sale.mistakes.any(mistake => mistake.move == :buy) {
        is_lost = book.spare_coins(sale.offer, sale.buyer()) < 0
        expect defense(book, sale).contains("couldn’t") == (is_lost and sale.lot.price > 0)
      }

      for mistake in sale.mistakes {
        expect title(setup, mistake).contains("overpaid") == (mistake.move == :buy)
        expect reason(book, mistake).contains("Waiting would") == (mistake.move == :buy)
      }
    }
  }
}

// A lot's moves are its waits from the highest price down, then its purchase, and then its stall.
test "a lot's findings are in the order played, and none is left out" {
  book = Book(3)
  for seed in 0..200 {
    setup = Setup { ..friends, red_coins: seed % 25 }
    record = Record { setup, moves: random_moves(3, setup.red_coins, u16(seed)) }
    for sale in sales_of(book, record) {
      var expected = List<Finding>()
      for (_, offer) in sale.lot.opening.offers() + [(0, sale.once_paid())] {
        for wait in late_waits_of(book, sale.lot) {
          if wait.offer == offer { expected.push(:late_wait(wait)) }
        }

        if sale.mistakes.first_where(mistake => mistake.game == offer) is some(mistake) {
          expected.push(:mistake(mistake))
        } else if offer == sale.offer {
          expected.push(:fair_purchase)
        }
      }

      expect findings_of(book, sale) == expected
    }
  }
}
