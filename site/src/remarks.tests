import ./board { Board, Stall }
import ./findings { coins_wasted, sales_of }
import ./game { Coins, open_lot }
import ./helpers { random_moves }
import ./mistakes { judge }
import ./page_helpers { friends, record_of }
import ./record { Record }

fn first_sale(red_coins: Coins, price: Coins, stall: Stall) -> Sale {
  sales_of(Book(3), record_of(Setup { ..friends, red_coins }, [(price, stall)]))[0]
}

fn titles(sale: Sale) -> List<Text> {
  sale.mistakes.map(mistake => mistake_title(friends, mistake))
}

// On the small market, Red needs 13 coins at first, and 9 once it has the middle stall.
test "a purchase that gives up a forced win is a mistake" {
  sale = first_sale(14, 6, 4)
  expect titles(sale) == ["Red overpaid at 6"]
  expect mistake_reason(Book(3), sale.mistakes[0])
    == "Buying left 8 coins against a need of 9. Waiting would have kept a forced win."
}

test "the same price is no mistake with one more coin to pay it from" {
  sale = first_sale(15, 6, 4)
  expect titles(sale) == []
  expect purchase_defense(Book(3), sale)
    == "Buying left 9 coins against a need of 9, enough to force a win."
}

test "even the whole purse is no mistake if waiting would have lost too" {
  sale = first_sale(12, 12, 4)
  expect titles(sale) == []
  expect purchase_defense(Book(3), sale)
    == "Buying left 0 coins against a need of 9, but waiting couldn’t have forced a win either."
}

test "each side that passes up a bargain waited too long, and taking it at zero is no mistake" {
  expect titles(first_sale(12, 0, 4))
    == ["Blue waited too long at 3", "Red waited too long at 2", "Blue waited too long at 1"]
}

test "waiting too long quotes the purse and the need that buying would have left" {
  book = Book(3)
  expect first_sale(12, 0, 4).mistakes.map(mistake => mistake_reason(book, mistake)) == [
    "Buying would have forced a win, leaving 9 coins against a need of 8.",
    "Buying would have forced a win, leaving 10 coins against a need of 9.",
    "Buying would have forced a win, leaving 11 coins against a need of 8.",
  ]
}

expect purchase_defense(Book(3), first_sale(12, 0, 4)) == "At zero, the placement had to be taken."

test "a purchase that finishes the row wastes no coins, though the same price otherwise would" {
  (stall, wasted, words): (Stall, Int, Str) = each(
    (8, 0, "It finished the row, which is worth any price."),
    (2, 14, "Buying left 1 coin against a need of 0, enough to force a win."),
  )
  book = Book(3)
  record = record_of(Setup { ..friends, red_coins: 22 }, [(2, 4), (1, 0), (18, stall)])
  sale = sales_of(book, record)[2]
  expect coins_wasted(book, sale) == wasted and purchase_defense(book, sale) == words
}

test "a good price and a bad stall blames the stall" {
  expect titles(first_sale(13, 4, 2)) == ["Red took the wrong stall"]

  // Only C3 finishes Red's row, and Blue will finish its own there if Red doesn't.
  paid = open_lot(Board { width: 3, red: 0b000_010_010, blue: 0b011_000_000 }, 24).after(:buy)
  mistake = judge(Book(3), paid, :place(0), 0) else panic("that's a mistake")
  expect mistake_reason(Book(3), mistake)
    == "It left 0 coins against a need of 13. C3 would have kept a forced win."
}

test "any game has all its remarks, and no purchase wastes more than it cost" {
  book = Book(3)
  for seed in 0..200 {
    setup = Setup { ..friends, red_coins: seed % 25 }
    record = Record { setup, moves: random_moves(3, setup.red_coins, u16(seed)) }
    for sale in sales_of(book, record) {
      expect coins_wasted(book, sale) <= sale.lot.price and book.worth(sale.offer.board) >= 0
      if not sale.mistakes.any(mistake => mistake.move == :buy) {
        is_lost = book.spare_coins(sale.offer, sale.buyer()) < 0
        expect purchase_defense(book, sale).contains("couldn’t") == (is_lost and sale.lot.price > 0)
      }

      for mistake in sale.mistakes {
        expect mistake_title(setup, mistake).contains("overpaid") == (mistake.move == :buy)
        expect mistake_reason(book, mistake).contains("Waiting would") == (mistake.move == :buy)
      }
    }
  }
}
