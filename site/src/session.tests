import test_tabs { BrowserTab, css, open_tab, wait }
import ./page_helpers {
  against_gannet, friends, headline, open_game, open_review, price, purses, record_of, saved_game,
  store_game,
}

with test_tabs

test "a bid that's left buys at its price, and only once" {
  tab = open_game(against_gannet)
  tab.click("Leave a bid of 4")
  wait(5s)
  expect purses(tab) == ["8 coins", "16 coins"] and headline(tab) == "Pick your stall"
  tab.click("B2, free")
  wait(20s)
  expect price(tab) == "7" and headline(tab) == "Your call"
}

test "a bid still buys when another tab has dropped the price" {
  tab = open_game(against_gannet)
  other = open_tab("/")
  tab.click("Leave a bid of 4")
  other.click("Let it drop")
  wait(5s)
  expect purses(other) == ["8 coins", "16 coins"]
}

test "a bid lapses when the rival buys first" {
  tab = open_game(against_gannet)
  tab.click("Leave a bid of 0")
  wait(30s)
  expect tab.is_visible("Lot 2") and price(tab) == "15" and headline(tab) == "Your call"
}

test "a bid doesn't carry over to a game that another tab starts" {
  tab = open_game(against_gannet)
  tab.click("Leave a bid of 4")
  store_game(tab, Record { setup: against_gannet, seed: 1 })
  wait(10s)
  expect price(tab) == "12" and purses(tab) == ["12 coins", "12 coins"]
}

test "a bid that has bought doesn't buy again when another tab takes the purchase back" {
  tab = open_game(against_gannet)
  tab.click("Leave a bid of 4")
  wait(5s)
  open_tab("/").click("Take back")
  wait(5s)
  expect purses(tab) == ["12 coins", "12 coins"] and price(tab) == "4"
}

test "withdrawing a bid, or taking a move back, stops the clock" {
  tab = open_game(against_gannet)
  tab.click("Leave a bid of 4")
  wait(300ms)
  (button, stops_at) = each(("Withdraw", "10"), ("Take back", "12"))
  tab.click(button)
  wait(10s)
  expect price(tab) == stops_at and purses(tab) == ["12 coins", "12 coins"]
}

test "a bid can only be left at your own prices, within your purse, and not in front of a friend" {
  tab = open_game(Setup { ..against_gannet, red_coins: 5 })
  expect tab.texts(css(".lamp[role=button]")) == ["4", "2", "0"]
  expect open_game(friends).count(css(".lamp[role=button]")) == 0
}

test "taking back undoes a stall and then its purchase, and nothing before the first choice" {
  tab = open_game(against_gannet)
  expect tab.is_disabled("Take back")
  tab.click("Buy for 12")
  tab.click("B2, free")
  wait(1s)
  tab.click("Take back")
  expect headline(tab) == "Pick your stall" and tab.count(css(".taken")) == 0
  tab.click("Take back")
  wait(5s)
  expect purses(tab) == ["12 coins", "12 coins"] and tab.is_disabled("Take back")
}

// Another tab saves a game that's one lot in, and this tab hasn't yet heard.
fn play_elsewhere(tab: BrowserTab) -> Record {
  newer = record_of(Setup { ..friends, red_coins: 4 }, [(4, 4)])
  store_game(tab, newer, is_heard: false)
  newer
}

fn expect_caught_up(tab: BrowserTab, newer: Record) {
  wait(2s)
  expect saved_game(tab) == newer
  expect purses(tab) == ["0 coins", "24 coins"] and price(tab) == "24"
}

test "a tab that hasn't heard of another's move drops its own, and catches up" {
  tab = open_game(friends, [(0, 0)])
  newer = play_elsewhere(tab)
  tab.click(each("Buy for 12", css(".side-blue .wait"), "Take back"))
  expect_caught_up(tab, newer)
}

test "the computer's move is dropped too, if another tab has moved first" {
  tab = open_game(against_gannet)
  tab.click("Let it drop")
  expect_caught_up(tab, play_elsewhere(tab))
}

test "a tab that's only watching doesn't save just as the other tab's clock is due to" {
  tab = open_game(friends)
  placed = record_of(friends, [(0, 4)])
  store_game(tab, placed)
  wait(100ms)
  expect saved_game(tab) == placed

  // The other tab never does move, so this one takes over, at the usual pace.
  wait(1500ms)
  expect price(tab) == "12"
}

test "a replay from an old review doesn't erase another tab's game" {
  tab = open_review()
  newer = play_elsewhere(tab)
  tab.click("Replay")
  expect not tab.is_visible("Undo")
  expect_caught_up(tab, newer)
}

test "a new game from an old result doesn't erase another tab's game, and the page says why" {
  tab = open_review()
  (way_in, button) = each(("Back to the result", "Play again"), ("New game", "Open the market"))
  tab.click(way_in)
  newer = play_elsewhere(tab)
  tab.click(button)
  expect tab.is_visible("Another tab has played on, so here’s its game in place of a new one.")
  expect_caught_up(tab, newer)
}

test "a replay can't be undone once another tab has played on" {
  tab = open_review()
  tab.click("Replay")
  expect tab.is_visible("Undo")
  open_tab("/").click("Buy for 3")
  expect not tab.is_visible("Undo") and purses(tab) == ["15 coins", "9 coins"]
}

test "undoing a replay doesn't erase a game that the tab hasn't heard of" {
  tab = open_review()
  tab.click("Replay")
  newer = play_elsewhere(tab)
  tab.click("Undo")
  expect_caught_up(tab, newer)
}

test "a replay can't be undone once a new game has begun" {
  tab = open_review()
  tab.click("Replay")
  tab.click("New game")
  expect tab.is_visible("Undo")
  tab.click("Open the market")
  expect not tab.is_visible("Undo")
}

// In a test, a worker takes 10 ms.
test "a book that's no longer wanted doesn't replace the one in use" {
  tab = open_game(friends)
  store_game(tab, Record {})
  wait(5ms)
  expect tab.is_visible("Working out every position…") and tab.count(css(".need")) == 0
  store_game(tab, Record { setup: friends })
  wait(7ms)
  expect tab.texts(css(".need")) == ["needs 13", "needs 12 to force a win"]
  expect tab.count(css(".alert")) == 0
}
