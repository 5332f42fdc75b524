import test_tabs { css, open_tab, wait }
import ./page_helpers {
  against_gannet, expect_caught_up, headline, open_game, open_review, play_elsewhere, price, purses,
}

with test_tabs

test "taking back undoes a stall and then its purchase, and nothing before the first choice" {
  tab = open_game(against_gannet)
  expect tab.is_disabled("Take back")
  tab.click("Buy for 12")
  tab.click("B2, free")
  wait(1s)
  tab.click("Take back")
  expect headline(tab) == "Pick your stall" and tab.count(css(".taken")) == 0
  tab.click("Take back")
  wait(5s)
  expect purses(tab) == ["12 coins", "12 coins"] and tab.is_disabled("Take back")
}

test "a replay from an old review doesn't erase another tab's game" {
  tab = open_review()
  newer = play_elsewhere(tab)
  tab.click("Replay")
  expect not tab.is_visible("Undo")
  expect_caught_up(tab, newer)
}

test "a replay can't be undone once another tab has played on" {
  tab = open_review()
  tab.click("Replay")
  expect tab.is_visible("Undo")
  open_tab("/").click("Buy for 3")
  expect not tab.is_visible("Undo") and purses(tab) == ["15 coins", "9 coins"]
}

test "undoing a replay doesn't erase a game that the tab hasn't heard of" {
  tab = open_review()
  tab.click("Replay")
  newer = play_elsewhere(tab)
  tab.click("Undo")
  expect_caught_up(tab, newer)
}

test "a replay can't be undone once a new game has begun" {
  tab = open_review()
  tab.click("Replay")
  tab.click("New game")
  expect tab.is_visible("Undo")
  tab.click("Open the market")
  expect not tab.is_visible("Undo")
}

test "a replay can be undone for ten seconds" {
  tab = open_review()
  tab.click(css("[role=tab]", text: "Lot 3"))
  tab.click("Replay")
  tab.hover(css("h1"))
  wait(9s)
  expect tab.is_visible("Undo")
  wait(3s)
  expect not tab.is_visible("Undo")
  expect headline(tab) == "Red’s call" and price(tab) == "10" and purses(tab)[0] == "14 coins"
}
