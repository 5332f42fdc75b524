import test_tabs { css, open_tab, wait }
import ./page_helpers {
  against_gannet, friends, headline, open_game, price, purses, saved_game, store_game,
}
import ./record { Record, Setup }

with test_tabs

test "a bid that's left buys at its price, and only once" {
  tab = open_game(against_gannet)
  tab.click("Leave a bid of 4")
  wait(5s)
  expect purses(tab) == ["8 coins", "16 coins"] and headline(tab) == "Pick your stall"
  tab.click("B2, free")
  wait(20s)
  expect price(tab) == "7" and headline(tab) == "Your call"
}

test "a bid still buys when another tab has dropped the price" {
  tab = open_game(against_gannet)
  other = open_tab("/")
  tab.click("Leave a bid of 4")
  other.click("Let it drop")
  wait(5s)
  expect purses(other) == ["8 coins", "16 coins"]
}

test "a bid lapses when the rival buys first" {
  tab = open_game(against_gannet)
  tab.click("Leave a bid of 0")
  wait(30s)
  expect tab.is_visible("Lot 2") and price(tab) == "15" and headline(tab) == "Your call"
}

test "a bid doesn't carry over to a game that another tab starts" {
  tab = open_game(against_gannet)
  tab.click("Leave a bid of 4")
  store_game(tab, Record { setup: against_gannet, seed: 1 })
  wait(10s)
  expect price(tab) == "12" and purses(tab) == ["12 coins", "12 coins"]
}

test "a bid that has bought doesn't buy again when another tab takes the purchase back" {
  tab = open_game(against_gannet)
  tab.click("Leave a bid of 4")
  wait(5s)
  open_tab("/").click("Take back")
  wait(5s)
  expect purses(tab) == ["12 coins", "12 coins"] and price(tab) == "4"
}

test "withdrawing a bid, or taking a move back, stops the clock" {
  tab = open_game(against_gannet)
  tab.click("Leave a bid of 4")
  wait(300ms)
  (button, stops_at) = each(("Withdraw", "10"), ("Take back", "12"))
  tab.click(button)
  wait(10s)
  expect price(tab) == stops_at and purses(tab) == ["12 coins", "12 coins"]
}

test "a bid can only be left at your own prices, within your purse, and not in front of a friend" {
  tab = open_game(Setup { ..against_gannet, red_coins: 5 })
  expect tab.texts(css(".lamp[role=button]")) == ["4", "2", "0"]
  expect open_game(friends).count(css(".lamp[role=button]")) == 0
}

// The bid may be waiting, have bought, or have lapsed because the rival bought first.
test "a game that's taken back waits for its player, whatever bid was left in whichever tab" {
  tab = open_game(against_gannet)
  other = open_tab("/")
  tab.click("Leave a bid of {each(4, 0)}")
  wait(each(300ms, 6s))
  each(tab, other).click("Take back")
  taken_back = saved_game(tab)
  wait(5s)
  expect saved_game(tab) == taken_back
}

test "a second bid takes the place of the first" {
  tab = open_game(against_gannet)
  tab.click("Leave a bid of 4")
  tab.click("Leave a bid of 8")
  expect tab.has_text(css(".left-bid"), "You’ll buy at 8, if it gets there.")
  wait(5s)
  expect headline(tab) == "Pick your stall" and price(tab) == "8"
  expect purses(tab) == ["4 coins", "20 coins"]
}

test "pressing a bid's price again stops the clock, and so does a reload" {
  tab = open_game(against_gannet)
  tab.click("Leave a bid of 4")
  wait(300ms)
  if each(true, false) { tab.click(css(".lamp[role=button]", text: "4")) } else { tab.reload() }
  wait(10s)
  expect headline(tab) == "Your call" and price(tab) == "10"
  expect purses(tab) == ["12 coins", "12 coins"]
}
