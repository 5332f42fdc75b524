import test_tabs { BrowserTab, css }
import ./board { Stall }
import ./game { Coins }
import ./page_helpers {
  against_gannet, blue_wins_in_four, expect_to_fit, friends, open_game, open_review,
  red_wins_in_four, red_wins_in_three,
}

with test_tabs

test "the ledger lists every sale" {
  tab = open_review()
  (place, cells): (Int, List<Text>) = each(
    (2, ["Red", "Blue", "Red", "Blue", "Blue", "Blue"]),
    (3, ["B2", "B3", "C3", "B1", "A1", "C1"]),
    (4, ["2", "4", "10", "4", "9", "6"]),
    (5, ["4", "4", "7", "5", "9", "6"]),
    (6, ["10", "14", "4", "8", "17", "23"]),
    (7, ["9", "13", "5", "10", "19", "lost"]),
    (8, ["Blue waited too long at 3.", "", "Red overpaid at 10.", "", "", ""]),
    (9, ["Red’s late wait at 4 cost 1 coin.", "", "", "", "", ""]),
  )
  expect tab.texts(css("tbody tr > :nth-child({place})")) == cells
}

test "the chart draws the purse and the need, with 8 units to a coin above 218" {
  tab = open_review()
  expect tab.attribute(css("polyline.purse"), "points")
    == "34,122 101,138 167,106 234,186 301,154 367,82 434,34"
  expect tab.attribute(css(".needed"), "points")
    == "34,114 101,146 167,114 234,178 301,138 367,66 434,18"
  expect tab.count(css(".tide circle.side-red")) == 2
}

test "a line of the ledger opens its lot, even after sorting" {
  tab = open_review()
  tab.click(css("th button", text: "Paid"))
  tab.click(css(".row-link", text: "Lot 5"))
  expect tab.is_visible("Blue paid 9 coins for A1")
}

test "the need is that of the stall that was taken, and not of the best one" {
  tab = open_game(friends, [(2, 4), (4, 7), (8, 1), (6, 6), (11, 8)])
  tab.click("Review the game")
  expect tab.texts(css("tbody tr > :nth-child(7)")) == ["9", "13", "9", "12", "lost"]
  expect tab.is_visible("Red took the wrong stall.")
}

fn open_ledger(setup: Setup, sales: [(Coins, Stall)]) -> BrowserTab {
  tab = open_game(setup, sales)
  tab.click("Review the game")
  tab
}

fn notes(tab: BrowserTab) -> List<Text> { tab.texts(css("tbody tr > :nth-child(9)")) }

test "a block gets no note" {
  expect notes(open_ledger(friends, red_wins_in_four))
    == ["Red’s late wait at 4 cost 1 coin.", "Blue’s late wait at 4 cost 2 coins.", "", ""]
}

test "a side that never had a forced win is shown what its bids cost" {
  expect notes(open_ledger(against_gannet, blue_wins_in_four))
    == ["Your late wait at 4 cost 1 coin.", "Your high price of 9 cost 4 coins.", "", ""]
}

test "both sides' late waits are listed in the order played, and the review still fits a phone" {
  tab = open_ledger(Setup { ..friends, red_coins: 20 }, red_wins_in_three)
  expect tab.texts(css("tbody tr > :nth-child(8)")) == ["", "", ""]
  expect notes(tab) == [
    "Red’s late wait at 2 cost 5 coins. Blue’s late wait at 1 cost 7 coins.",
    "Red’s late wait at 3 cost 4 coins. Blue’s late wait at 2 cost 6 coins.",
    "Red’s late wait at 2 cost 6 coins. Blue’s late wait at 1 cost 8 coins.",
  ]
  tab.resize(375, 667)
  expect not tab.overflows_horizontally(css("html"))
}

test "a high price is noted, and a wait that the side couldn't avoid isn't" {
  expect notes(open_ledger(friends, [(10, 4), (2, 1), (1, 0), (0, 2)])) == [
    "Red’s high price of 10 cost 6 coins.",
    "Blue’s late wait at 4 cost 2 coins.",
    "Blue’s late wait at 3 cost 10 coins. Red’s late wait at 2 cost 12 coins.",
    "Blue’s late wait at 2 cost 7 coins. Red’s late wait at 1 cost 9 coins.",
  ]
}

test "a lot's mistakes don't push its notes out of sight on a laptop" {
  tab = open_ledger(against_gannet, red_wins_in_three)
  tab.resize(1280, 720)
  expect notes(tab)[1]
    == "Your late wait at 3 cost 4 coins. Old Gannet’s late wait at 2 cost 6 coins."
  (ledger, rows) = (tab.bounding_box(css(".ledger")), tab.bounding_box(css("tbody")))
  expect rows.x + rows.width <= ledger.x + ledger.width
}

// The rows are cards up to about 850 px, and the table is tightest just above that.
test "the ledger's sentences can be read without scrolling sideways, from 320 px up" {
  set_time_limit(120s)
  tab = open_ledger(each(friends, against_gannet), red_wins_in_three)
  for width in [320, 375, 600, 769, 832, 833, 850, 854, 860, 900, 1280] {
    tab.resize(width, 640)
    expect_to_fit(tab, ".ledger", "td.sentences")
  }
}
