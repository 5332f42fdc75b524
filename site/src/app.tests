import test_tabs { css, open_tab, wait }
import ./page_helpers {
  against_gannet, drop_to, friends, headline, open_game, open_review, price, purses, start_game,
}
import ./record { Setup }

with test_tabs

test "the README's example runs as it's shown" {
  set_time_limit(180s)
  tab = open_tab("/")
  start_game(tab, ["A friend", "3 × 3"])
  expect headline(tab) == "Red’s call" and price(tab) == "12"
  expect tab.is_visible("Red can pay Blue 12 for a stall, or give Blue the choice at 11.")
  tab.click(css(".side-red .wait"))
  expect headline(tab) == "Blue’s call" and price(tab) == "11"
  tab.click("Buy for 11")
  expect headline(tab) == "Blue, pick a stall" and purses(tab) == ["23 coins", "1 coin"]
  tab.click("B2, free")
  wait(2s)
  expect tab.is_visible("B2, Blue") and tab.is_visible("Lot 2")
  expect headline(tab) == "Red’s call" and price(tab) == "23"
}

test "the buyer pays the rival and picks a stall, and the other side opens the next lot" {
  tab = open_game(friends)
  drop_to(tab, 3)
  tab.click("Buy for 3")
  expect purses(tab) == ["15 coins", "9 coins"] and headline(tab) == "Blue, pick a stall"
  expect tab.count(css(".coin.side-red")) == 15 and tab.count(css(".coin.side-blue")) == 9
  tab.click("B2, free")
  wait(2s)
  expect tab.is_visible("B2, Blue") and tab.is_visible("Lot 2")
  expect price(tab) == "15" and headline(tab) == "Red’s call"
}

test "the auctioneer says who pays whom, and what the next price would be" {
  tab = open_game(friends)
  expect tab.is_visible("Red can pay Blue 12 for a stall, or give Blue the choice at 11.")
  drop_to(tab, 1)
  expect tab.is_visible("Blue can pay Red 1 for a stall, or let Red have it for nothing.")
  tab.click("Buy for 1")
  expect tab.is_visible("Blue paid Red 1 coin, and can take any free stall.")
  tab.click("Take back")
  drop_to(tab, 0)
  expect tab.is_visible("The price is down to nothing. Red must take the placement.")
}

test "the auctioneer doesn't offer a choice to a side that can't pay" {
  tab = open_game(Setup { ..friends, red_coins: 20 })
  expect tab.texts(css(".call p"))
    == ["Red can pay Blue 20 for a stall, or drop it to 19, which Blue can’t pay."]
}

test "waiting is said to give the rival a choice just when it does" {
  tab = open_game(Setup { ..friends, red_coins: each(12, 5, 20) })
  while price(tab) != "0" {
    is_promised = tab.has_text(css(".call p"), "the choice at")
    tab.click(css(".wait[aria-disabled=false]"))
    expect is_promised == (tab.count(css(".paddle [aria-disabled=false]")) == 2)
    wait(100ms)
  }
}

test "at zero the placement has to be taken" {
  tab = open_game(friends)
  drop_to(tab, 0)
  expect tab.count(css(".wait[aria-disabled=true]")) == 2
  tab.click("Take it")
  expect purses(tab) == ["12 coins", "12 coins"] and headline(tab) == "Red, pick a stall"
}

test "a double click doesn't answer for the other side" {
  tab = open_game(friends)
  tab.double_click(css(".side-red .wait"))
  expect price(tab) == "11"
}

test "a stall can't be placed before it's bought, or on another" {
  tab = open_game(friends, [(0, 4)])
  tab.press_in("A1, free", "enter")
  expect tab.is_visible("Buy the lot at the auction first, and then pick its stall.")
  tab.click("Buy for 12")
  tab.press_in("B2, Red", "enter")
  expect tab.count(css(".taken")) == 1 and headline(tab) == "Blue, pick a stall"
  tab.press_in("A1, free", "enter")
  expect tab.is_visible("A1, Blue")
}

test "the winning row lights up, and the auction stops" {
  tab = open_game(friends, [(2, 4), (1, 6), (2, 1), (1, 8)])
  expect headline(tab) == "Red wins!" and tab.count(css(".buy")) == 0
  expect tab.count(css(".in-row")) == 3 and tab.count(css(".in-row[aria-label^=A3]")) == 0
}

test "the rival buys a lot that's left too long, and picks its own stall" {
  tab = open_game(against_gannet)
  while headline(tab) != "Old Gannet buys!" {
    tab.click("Let it drop")
    wait(500ms)
  }

  expect price(tab) == "3" and purses(tab) == ["15 coins", "9 coins"]
  tab.press_in("A3, free", "enter")
  expect tab.count(css(".taken")) == 0
  wait(2s)
  expect tab.count(css(".taken.side-blue")) == 1
}

test "on a phone, the market and the buttons share the first screen, and the review fits" {
  tab = open_game(against_gannet)
  tab.resize(375, 667)
  button = tab.bounding_box("Let it drop")
  expect button.y + button.height < 667.0 and not tab.overflows_horizontally(css("html"))

  review = open_review()
  review.resize(375, 667)
  expect not review.overflows_horizontally(css("html"))
}

test "nothing that someone presses makes the page panic" {
  set_time_limit(300s)
  tab = if each(true, false) { open_review() } else { open_game(against_gannet) }
  tab.run_random_steps(120)
}

test "the clock's hand points at the price, which is 13.5 degrees a coin from 12 at the top" {
  tab = open_game(friends)
  drop_to(tab, 10)
  expect tab.texts(css(".lamp.lit")) == ["10"]
  expect (tab.attribute(css(".hand"), "style") else "").contains("-27deg")
}
