import test_tabs { BrowserTab, css, wait }
import ./page_helpers {
  against_gannet, expect_caught_up, friends, headline, open_review, open_two_wins, play_elsewhere,
  price, purses, record_of, review_logged, start_game, store_game,
}
import ./record { Record }

with test_tabs

test "a new game from an old result doesn't erase another tab's game, and the page says why" {
  tab = open_review()
  (way_in, button) = each(("Back to the result", "Play again"), ("New game", "Open the market"))
  tab.click(way_in)
  newer = play_elsewhere(tab)
  tab.click(button)
  expect tab.is_visible("Another tab has played on, so here’s its game in place of a new one.")
  expect_caught_up(tab, newer)
}

// This tab's own game is unplayed or over, so nothing asks first.
fn open_behind_another_tab() -> BrowserTab {
  tab = open_two_wins()
  if each(true, false) { store_game(tab, Record { setup: against_gannet }) }
  wait(3s)
  store_game(tab, record_of(friends, [(2, 4)]), is_heard: false)
  tab
}

fn expect_other_tabs_game(tab: BrowserTab, in_place_of: Str) {
  wait(2s)
  expect tab.is_visible("Another tab has played on, so here’s its game in place of {in_place_of}.")
  expect headline(tab) == "Blue’s call" and price(tab) == "14" and purses(tab)[0] == "10 coins"
}

test "a link that gives way to another tab's game leaves a dialog open" {
  tab = open_behind_another_tab()
  tab.click("How to play")
  tab.visit("/#game=aamaaaaawEuHoIuBpAsC6563645az")
  expect_other_tabs_game(tab, "the link’s")
  expect tab.count(css("dialog.help")) == 1
}

test "a logged match that gives way to another tab's game still closes the logbook" {
  tab = open_behind_another_tab()
  review_logged(tab, 1)
  expect_other_tabs_game(tab, "the review")
  expect tab.count(css("dialog")) == 0
}

test "a new game that gives way to another tab's game still closes New game" {
  tab = open_behind_another_tab()
  start_game(tab)
  expect_other_tabs_game(tab, "a new one")
  expect tab.count(css("dialog")) == 0
}
