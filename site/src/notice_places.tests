// Notices cover nothing that's played with. These tests need Chromium.
import test_tabs { BrowserTab, css, wait }
import ./page_helpers {
  friends, gannet_match, open_game, open_review, record_of, screens, store_game,
}

with test_tabs

// These are the page's own, and those that Stet shows by itself.
const any_notice = ".toast, #notices"

fn is_under_notice(tab: BrowserTab, selector: Str) -> Bool {
  notices = tab.bounding_boxes(css(any_notice))
  tab.bounding_boxes(css(selector)).any(box => notices.any(notice => notice.overlaps(box)))
}

test "on a phone, a replay's notice leaves the bid buttons and the stalls uncovered" {
  tab = open_review()
  tab.resize(375, 667)
  tab.scroll_by(css(".harbor"), 0.0, each(0.0, 500.0, 800.0))
  tab.click("Replay")
  wait(9s)
  expect tab.is_visible("Undo") and tab.count(css(".paddle button")) == 4
  expect not is_under_notice(tab, ".paddle button, .pitch")
}

fn expect_notices_out_of_the_way(tab: BrowserTab, count: Int) {
  expect tab.count(css(any_notice)) == count
  for (width, height) in screens {
    tab.resize(width, height)
    expect tab.bounding_box(css(".page")).y == 0.0
    expect not is_under_notice(tab, ".paddle button, .pitch, .dial .lamp")

    // The window has room for the lowest two, and one by itself leaves the header's buttons free.
    for notice in tab.bounding_boxes(css(".toast:nth-last-child(-n + 2)")) {
      expect notice.x >= 0.0 and notice.x + notice.width <= F64(width)
      expect notice.y >= 0.0 and notice.y + notice.height <= F64(height)
    }

    if count == 1 { expect not is_under_notice(tab, "nav button") }
  }
}

test "on any screen, Undo and the advice to buy first cover nothing that's played with" {
  set_time_limit(120s)
  tab = open_review()
  tab.click("Replay")
  expect_notices_out_of_the_way(tab, 1)
  tab.press_in("A1, free", "enter")
  expect_notices_out_of_the_way(tab, 2)
}

test "on any screen, a pile of the longest notices covers nothing that's played with" {
  set_time_limit(120s)
  tab = open_review()
  for count in 1..=3 {
    store_game(tab, record_of(friends, [(count, 4)]), is_heard: false)
    tab.click("New game")
    tab.click("Open the market")
    expect_notices_out_of_the_way(tab, count)
  }
}

test "on any screen, the notice that a game can't be saved covers nothing that's played with" {
  set_time_limit(120s)
  tab = open_game(friends)
  tab.set_storage_full(true)
  tab.press(each("b", "h"))
  expect tab.has_text(css("body"), "be saved on this device.")
  expect_notices_out_of_the_way(tab, 1)
}

test "on any screen, the notices about links cover nothing that's played with" {
  set_time_limit(120s)
  tab = open_game(gannet_match)
  tab.visit("/#game=")
  wait(1s)
  expect_notices_out_of_the_way(tab, 1)
  tab.click("Copy link")
  expect_notices_out_of_the_way(tab, 2)
}
