import test_tabs { css }
import ./page_helpers { friends, open_game, open_review }

with test_tabs

test "the ledger lists every sale" {
  tab = open_review()
  (place, cells): (Int, List<Text>) = each(
    (2, ["Red", "Blue", "Red", "Blue", "Blue", "Blue"]),
    (3, ["B2", "B3", "C3", "B1", "A1", "C1"]),
    (4, ["2", "4", "10", "4", "9", "6"]),
    (5, ["4", "4", "7", "5", "9", "6"]),
    (6, ["10", "14", "4", "8", "17", "23"]),
    (7, ["9", "13", "5", "10", "19", "lost"]),
    (8, ["Blue waited too long at 3.", "", "Red overpaid at 10.", "", "", ""]),
  )
  expect tab.texts(css("tbody tr > :nth-child({place})")) == cells
}

test "the chart draws the purse and the need, with 8 units to a coin above 218" {
  tab = open_review()
  expect tab.attribute(css("polyline.purse"), "points")
    == "34,122 101,138 167,106 234,186 301,154 367,82 434,34"
  expect tab.attribute(css(".needed"), "points")
    == "34,114 101,146 167,114 234,178 301,138 367,66 434,18"
  expect tab.count(css(".tide circle.side-red")) == 2
}

test "a line of the ledger opens its lot, even after sorting" {
  tab = open_review()
  tab.click(css("th button", text: "Paid"))
  tab.click(css(".row-link", text: "Lot 5"))
  expect tab.is_visible("Blue paid 9 coins for A1")
}

test "the need is that of the stall that was taken, and not of the best one" {
  tab = open_game(friends, [(2, 4), (4, 7), (8, 1), (6, 6), (11, 8)])
  tab.click("Review the game")
  expect tab.texts(css("tbody tr > :nth-child(7)")) == ["9", "13", "9", "12", "lost"]
  expect tab.is_visible("Red took the wrong stall.")
}
