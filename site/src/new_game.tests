import test_tabs { BrowserTab, css, open_tab, wait }
import ./helpers { random_moves }
import ./page_helpers { friends, headline, open_game, price, purses, store_game }
import ./record { Record }

with test_tabs

test "a new game has the rival, the market and the coins that were chosen" {
  tab = open_game(friends, [(2, 4)])
  tab.click("New game")
  tab.click(css("input[aria-label=Morag]"))
  tab.type(css("input[type=range]"), "16")
  expect tab.texts(css(".shares span")) == ["You: 16", "Morag: 8"]
  tab.click("Open the market")
  wait(2s)
  expect tab.texts(css(".purse strong")) == ["You", "Morag"]
  expect purses(tab) == ["16 coins", "8 coins"] and tab.count(css(".taken")) == 0
}

test "canceling keeps the game, and forgets the choices" {
  tab = open_game(friends, [(2, 4)])
  tab.click("New game")
  tab.type(css("input[type=range]"), "16")
  tab.click("Cancel")
  expect purses(tab) == ["10 coins", "14 coins"]
  tab.click("New game")
  expect tab.texts(css(".shares span")) == ["Red: 12", "Blue: 12"]
}

test "the first game is on the large market, and the rival plays on after a change of market" {
  set_time_limit(180s)
  tab = open_tab("/")
  wait(2s)
  expect tab.count(css(".pitch")) == 16 and headline(tab) == "Your call" and price(tab) == "12"
  tab.click("New game")
  tab.click(css("input[aria-label='3 × 3']"))
  tab.click(css("input[aria-label='Old Gannet']"))
  tab.click("Open the market")
  wait(2s)
  tab.click("Let it drop")
  wait(1s)
  expect tab.count(css(".pitch")) == 9 and price(tab) == "10"
}

// The slider and the words show this share, and the game that's then opened begins with it.
fn expect_new_game_to_start_with(tab: BrowserTab, coins: Int) {
  tab.click("New game")
  expect tab.value(css("input[type=range]")) == "{coins}"
  expect tab.texts(css(".shares span")) == ["You: {coins}", "Pip: {24 - coins}"]
  tab.click("Open the market")
  expect purses(tab) == ["{coins} coins", "{24 - coins} coins"]
}

test "after a link in which one side has every coin, New game starts from the nearest share" {
  (link, linked, offered) =
    each(("game=abaaaaaa8e6c9adbz", 0, 4), ("game=abyaaaaa61e91a2dz", 24, 20))
  tab = open_game(friends)
  tab.visit("/#{link}")
  wait(10ms)
  expect purses(tab) == ["{linked} coins", "{24 - linked} coins"]
  expect_new_game_to_start_with(tab, offered)
}

test "whatever share a game began with, Play again keeps it, and New game offers the nearest" {
  set_time_limit(120s)
  red_coins = each(0..=24)
  setup = Setup { hall: :small, rival: :pip, red_coins }
  tab = open_game(friends)
  store_game(tab, Record { setup, moves: random_moves(3, red_coins, 1) })
  tab.click("Play again")
  expect purses(tab) == [red_coins, 24 - red_coins].map(it => it.with_noun("coin", "coins"))
  nearest = if red_coins < 4 { 4 } else if red_coins > 20 { 20 } else { red_coins }
  expect_new_game_to_start_with(tab, nearest)
}
