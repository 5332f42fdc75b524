// Where things are on the screen. These tests need Chromium.
import test_tabs { BrowserTab, css, wait }
import ./helpers { random_moves }
import ./page_helpers {
  against_gannet, answer, bid_buttons, friends, gannet_match, open_game, open_review, record_of,
  store_game,
}
import ./record { Record, Setup }

with test_tabs

// Phones both ways up, a tablet, the widths on either side of the change of layout, and laptops.
const screens: List<(Int, Int)> = [
  (320, 568), (340, 640), (350, 640), (360, 740), (375, 667), (412, 730), (667, 375), (768, 1024),
  (832, 800), (833, 390), (1024, 560), (1280, 720), (1920, 1080),
]

// These are the page's own, and those that Stet shows by itself.
const any_notice = ".toast, #notices"

fn is_under_notice(tab: BrowserTab, selector: Str) -> Bool {
  notices = tab.bounding_boxes(css(any_notice))
  tab.bounding_boxes(css(selector)).any(box => notices.any(notice => notice.overlaps(box)))
}

test "on a phone, a replay's notice leaves the bid buttons and the stalls uncovered" {
  tab = open_review()
  tab.resize(375, 667)
  tab.scroll_by(css(".harbor"), 0.0, each(0.0, 500.0, 800.0))
  tab.click("Replay")
  wait(9s)
  expect tab.is_visible("Undo") and tab.count(css(".paddle button")) == 4
  expect not is_under_notice(tab, ".paddle button, .pitch")
}

fn expect_notices_out_of_the_way(tab: BrowserTab, count: Int) {
  expect tab.count(css(any_notice)) == count
  for (width, height) in screens {
    tab.resize(width, height)
    expect tab.bounding_box(css(".page")).y == 0.0
    expect not is_under_notice(tab, ".paddle button, .pitch, .dial .lamp")

    // The window has room for the lowest two, and one by itself leaves the header's buttons free.
    for notice in tab.bounding_boxes(css(".toast:nth-last-child(-n + 2)")) {
      expect notice.x >= 0.0 and notice.x + notice.width <= F64(width)
      expect notice.y >= 0.0 and notice.y + notice.height <= F64(height)
    }

    if count == 1 { expect not is_under_notice(tab, "nav button") }
  }
}

test "on any screen, Undo and the advice to buy first cover nothing that's played with" {
  set_time_limit(120s)
  tab = open_review()
  tab.click("Replay")
  expect_notices_out_of_the_way(tab, 1)
  tab.press_in("A1, free", "enter")
  expect_notices_out_of_the_way(tab, 2)
}

test "on any screen, a pile of the longest notices covers nothing that's played with" {
  set_time_limit(120s)
  tab = open_review()
  for count in 1..=3 {
    store_game(tab, record_of(friends, [(count, 4)]), is_heard: false)
    tab.click("New game")
    tab.click("Open the market")
    expect_notices_out_of_the_way(tab, count)
  }
}

test "on any screen, the notice that a game can't be saved covers nothing that's played with" {
  set_time_limit(120s)
  tab = open_game(friends)
  tab.set_storage_full(true)
  tab.press(each("b", "h"))
  expect tab.has_text(css("body"), "be saved on this device.")
  expect_notices_out_of_the_way(tab, 1)
}

test "on any screen, the notices about links cover nothing that's played with" {
  set_time_limit(120s)
  tab = open_game(gannet_match)
  tab.visit("/#game=")
  wait(1s)
  expect_notices_out_of_the_way(tab, 1)
  tab.click("Copy link")
  expect_notices_out_of_the_way(tab, 2)
}

test "on a narrow phone, the bid buttons are in the same place in lot 2 as in lot 1" {
  (width, height) = each((360, 740), (320, 640))
  tab = open_game(against_gannet)
  tab.resize(width, height)
  places = bid_buttons(tab)
  tab.click("Leave a bid of 0")
  wait(8s)
  tab.scroll_by(css(".page"), 0.0, -1000.0)
  expect tab.is_visible("Lot 2") and tab.is_visible("15 coins")
  expect bid_buttons(tab) == places
}

test "opening the book moves no bid button, wherever the page is scrolled to" {
  set_time_limit(120s)
  tab = open_game(against_gannet)
  if each(true, false) { tab.click("Hints") }
  for (width, height) in screens {
    store_game(tab, Record { setup: gannet_match })
    wait(2s)
    tab.press("d")
    wait(1s)
    tab.resize(width, height)
    tab.scroll_by(css(".corner"), 0.0, 2000.0)
    places = bid_buttons(tab)
    tab.click("Open the book")
    expect bid_buttons(tab) == places
    answer(tab, true)
    expect tab.count(css(".worth")) == 1 and bid_buttons(tab) == places
  }
}

// The words above the buttons change with the stage, the purses, and what waiting would leave.
test "the bid buttons stay in one place, from before the book is ready to the last stall" {
  set_time_limit(120s)
  width = each(320, 340, 360, 375, 412, 600, 833, 1280)
  setup = Setup { ..each(friends, against_gannet), red_coins: 4 + width % 17 }
  played = Record { setup, moves: random_moves(3, setup.red_coins, u16(width)) }
  tab = open_game(setup)
  tab.resize(width, 740)
  tab.reload()
  expect tab.is_visible("Working out every position…")
  places = bid_buttons(tab)
  wait(1s)
  for move_count, game in played.positions() {
    if game.stage == :won or game.stage is :offered(4..=10 | 13..=23) { continue }
    store_game(tab, played.rewound(move_count))
    boxes = tab.bounding_boxes(css(".call p, .paddle button"))
    expect boxes[1..] == places and not boxes[0].overlaps(places[0])
  }
}
