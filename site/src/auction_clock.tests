import test_tabs { becomes_true, css, wait }
import ./page_helpers {
  against_gannet, expect_caught_up, friends, headline, open_game, play_elsewhere, price, record_of,
  saved_game, store_game,
}
import ./record { Setup }

with test_tabs

test "the clock falls by itself to the first price that its side can pay" {
  tab = open_game(Setup { ..friends, red_coins: 8 })
  expect price(tab) == "15" and headline(tab) == "Blue’s call"
  expect tab.texts(css(".lamp.side-red:not(.dim)")) == ["8", "6", "4", "2", "0"]
  tab.click(css(".side-blue .wait"))
  wait(1s)
  expect price(tab) == "13"
}

test "the computer's move is dropped too, if another tab has moved first" {
  tab = open_game(against_gannet)
  tab.click("Let it drop")
  expect_caught_up(tab, play_elsewhere(tab))
}

test "a tab that's only watching doesn't save just as the other tab's clock is due to" {
  tab = open_game(friends)
  placed = record_of(friends, [(0, 4)])
  store_game(tab, placed)
  wait(100ms)
  expect saved_game(tab) == placed

  // The other tab never does move, so this one takes over, at the usual pace.
  wait(1500ms)
  expect price(tab) == "12"
}

// These are a price that nobody can pay, the rival's bid and its stall, and the time that each
// takes.
test "a tab leaves each automatic move to the tab that moved last, unless that has gone" {
  (move_count, due): (Size, Duration) = each((1, 70ms), (13, 450ms), (22, 1200ms))
  tab = open_game(against_gannet)
  moved = record_of(against_gannet, [(3, 4)]).rewound(move_count)
  store_game(tab, moved)
  wait(due + 200ms)
  expect saved_game(tab) == moved
  expect becomes_true(500ms, () => saved_game(tab).moves.size > move_count)
}
