import test_tabs { css, wait }
import ./board { Stall }
import ./game { Coins }
import ./record { Setup }
import ./page_helpers { against_gannet, drop_to, friends, headline, open_game }

with test_tabs

// Red has B1 and B2, and Blue has A3 and B3. Whoever takes C3 wins, and each holds 12 coins.
const showdown: List<(Coins, Stall)> = [(0, 1), (0, 6), (0, 4), (0, 7)]

test "the purses say what each side needs, and that follows the bidding" {
  tab = open_game(friends, showdown)
  expect tab.texts(css(".need")) == ["needs 12 to force a win", "needs 13"]
  expect tab.is_visible("This lot is worth about 12 coins.")
  drop_to(tab, 11)
  expect tab.texts(css(".need")) == ["needs 14", "needs 11 to force a win"]
  expect (tab.attribute(css(".mark"), "style") else "").contains("58.3")
}

test "hints are off until they're asked for, and then mark the winning prices and stalls" {
  tab = open_game(friends, showdown)
  expect tab.count(css(".hint, .starred")) == 0
  tab.click("Hints")
  expect tab.is_visible("Buy now to keep a forced win.") and tab.count(css(".starred")) == 13
  tab.click("Buy for 12")
  expect tab.texts(css("[aria-label^=C3] .tag.wins")) == ["0"]
  expect tab.texts(css(".tag:not(.wins)")) == ["13", "13", "13", "13"]
}

test "hints warn against spending everything on the first stall" {
  tab = open_game(Setup { ..friends, red_coins: 14 })
  tab.click("Hints")
  tab.reload()
  wait(1s)
  expect tab.is_visible("Wait. Buying here gives up a forced win.")
}

test "the hint offers no win to a side that's a coin short, and either bid to a rich one" {
  (red_coins, offer, words): (Coins, Coins, Str) = each(
    (12, 12, "There’s no forced win from here. Hope for a slip."),
    (20, 10, "Buying and waiting both keep a forced win."),
  )
  tab = open_game(Setup { ..friends, red_coins })
  tab.click("Hints")
  drop_to(tab, offer)
  expect tab.texts(css(".hint")) == [words]
}

test "a price loses its star once it has passed, and the computer's call gets no advice" {
  tab = open_game(against_gannet, showdown)
  tab.click("Hints")
  expect tab.is_visible("Leave a bid of 12, starred")
  tab.click("Let it drop")
  expect tab.texts(css(".lamp:has(.starred)")).join(" ") == "11 10 9 8 7 6 5 4 3 2 1 0"
  expect tab.texts(css(".hint")) == ["Buying at a starred price forces a win."]
}

test "a side that needs every coin is told so, and one that can't win with them all is too" {
  tab = open_game(friends, [(0, 0), (1, 3), (0, 5), (1, 8)])
  expect tab.texts(css(".need")) == ["needs 0 to force a win", "no purse is enough"]
  tab.click("Buy for 13")
  expect tab.texts(css(".need")) == ["needs 1 to force a win", "needs 24"]
}

// The small market has no such stall. These needs come from a separate search.
test "a stall that no purse could win from is crossed out" {
  set_time_limit(180s)
  tab = open_game(Setup { ..friends, hall: :large }, [(0, 0), (1, 4), (0, 6), (1, 10), (0, 14)])
  tab.click("Hints")
  tab.click("Buy for 14")
  expect tab.texts(css(".tag")).join(" ") == "23 23 24 23 24 24 23 ✕ 24 24 ✕"
  expect tab.is_visible("D1, free, needs 24") and tab.is_visible("D3, free, no purse is enough")
}

test "following the hints beats Old Gannet, with just the coins that the book asks for" {
  tab = open_game(Setup { ..against_gannet, red_coins: 13 })
  tab.click("Hints")
  while not tab.is_visible("Review the game") {
    if headline(tab) == "Your call" {
      tab.press(if tab.is_visible("Buy now to keep a forced win.") { "b" } else { "d" })
    } else if headline(tab) == "Pick your stall" {
      tab.click(css("[aria-label^={tab.texts(css(".pitch:has(.wins) .name"))[0]}]"))
    }

    wait(500ms)
  }

  expect headline(tab) == "You win!" and tab.is_visible("You never let a forced win slip.")
}
