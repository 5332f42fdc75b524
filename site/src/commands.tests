import test_tabs { BrowserTab, css, wait }
import ./page_helpers {
  against_gannet, drop_to, friends, headline, open_game, open_review, price, purses,
}

with test_tabs

test "each friend's keys answer only for their own side" {
  tab = open_game(friends)
  for pressed in ["k", "l", "d", "d", "b"] { tab.press(pressed) }
  expect price(tab) == "11" and headline(tab) == "Blue’s call"
  tab.press("k")
  expect purses(tab) == ["23 coins", "1 coin"]
  tab.press("u")
  tab.press("h")
  expect purses(tab) == ["12 coins", "12 coins"] and tab.is_checked("Hints")
}

test "a purchase takes the focus to the market, so the keyboard can pick a stall" {
  tab = open_game(against_gannet)
  for pressed in ["b", "tab", "tab", "enter"] { tab.press(pressed) }
  expect tab.is_visible("B1, Red")
}

test "no key bids for the computer, or from behind the rules" {
  tab = open_game(against_gannet)
  tab.press("d")
  tab.press("k")
  wait(1s)
  tab.click("How to play")
  tab.press("b")
  tab.click("To the quay")
  expect price(tab) == "10" and purses(tab) == ["12 coins", "12 coins"]
  expect tab.count(css("dialog")) == 0
}

// Red has bought a stall, and C3 wins.
fn open_last_placement() -> BrowserTab {
  tab = open_game(friends, [(2, 4), (1, 0)])
  drop_to(tab, 8)
  tab.click("Buy for 8")
  tab
}

test "Enter on the winning stall shows who has won" {
  tab = open_last_placement()
  tab.press_in("C3, free", "enter")
  expect headline(tab) == "Red wins!"
}

// The stalls and the clock's prices are SVG, so their keys are handled by hand.
const drawn_buttons: List<Text> = ["Leave a bid of 4", "C1, free", "C3, free"]

fn open_with(button: Str) -> BrowserTab {
  if button.starts_with("Leave a bid") { open_game(against_gannet) } else { open_last_placement() }
}

fn screen_after_click(button: Str) -> Text {
  tab = open_with(button)
  tab.click(button)
  screen = tab.screen()
  tab.close()
  screen
}

test "Enter and Space on a drawn button do just what a click does" {
  button = each(drawn_buttons)
  expected = screen_after_click(button)
  tab = open_with(button)
  tab.press_in(button, each("enter", "space"))
  expect tab.screen() == expected
}

test "holding U takes back one choice, and not the whole game" {
  tab = open_review()
  tab.key_down("u")
  for _ in 0..60 { tab.key_repeat("u") }
  expect headline(tab) == "Blue, pick a stall" and tab.count(css(".taken")) == 5
}

test "a key that's held does no more than one press, unless it's a bid" {
  tab = open_game(against_gannet, [(4, 4)])
  wait(5s)
  tab.focus("Leave a bid of 5")
  held = each("h", "enter", "space", "u")
  before = tab.screen()
  tab.key_down(held)
  once = tab.screen()
  tab.key_repeat(held)
  expect once != before and tab.screen() == once
}

test "holding D goes on letting the price drop" {
  tab = open_game(against_gannet)
  tab.key_down("d")
  wait(1s)
  tab.key_repeat("d")
  expect price(tab) == "9"
}
