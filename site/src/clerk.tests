import test_tabs { css, wait }
import ./page_helpers { against_gannet, bid_buttons, friends, headline, open_game, price, purses }
import ./record { Setup }

// The solver loads for the small market only.
data Unreliable {}

Unreliable is Clerk {
  fn work_out(self, width: Width) -> Clerk.work_out {
    if width == 3 { :finished } else { :not_loaded }
  }
}

with test_tabs, Clerk = Unreliable {}

const apology = "The price book couldn’t be loaded. Reload the page to try again."

test "without the solver, the page says so, quotes no needs, and lets two friends finish" {
  tab = open_game(Setup { ..friends, hall: :large }, [(0, 0), (1, 4), (0, 8)])
  tab.click("Hints")
  expect tab.is_visible(apology)
  expect tab.count(css(".spinner, .need, .worth, .hint, .starred")) == 0
  tab.click(css(".side-blue .wait"))
  tab.click("Buy for 11")
  tab.click("A4, free")
  expect headline(tab) == "Red wins!" and purses(tab) == ["0 coins", "24 coins"]
  expect tab.is_disabled("Review the game") and tab.count(css(".tally")) == 0
}

test "the rival waits for its book, and the apology goes once the solver loads" {
  tab = open_game(Setup { ..against_gannet, hall: :large })
  tab.click("Let it drop")
  wait(10s)
  expect tab.is_visible(apology) and price(tab) == "11"

  tab.click("New game")
  tab.click(css("input[aria-label='3 × 3']"))
  tab.click("Open the market")
  wait(2s)
  expect not tab.is_visible(apology)
}

test "the apology moves no bid button, and covers no stall" {
  tab = open_game(friends)
  tab.resize(each(320, 833, 1280), 740)
  places = bid_buttons(tab)
  tab.click("New game")
  tab.click(css("input[aria-label='4 × 4']"))
  tab.click("Open the market")
  expect tab.is_visible(apology) and bid_buttons(tab) == places
  alert = tab.bounding_box(css(".alert"))
  expect not tab.bounding_boxes(css(".paddle button, .pitch")).any(box => box.overlaps(alert))
}
