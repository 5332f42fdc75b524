// The auctioneer's words, and the room that they have. These tests need Chromium.
import test_tabs { BrowserTab, css }
import ./page_helpers { against_gannet, let_it_drop, open_on_touch_screen, price }

with test_tabs

// Nothing is drawn over the words, since they end above the buttons and within the panel.
fn expect_words_readable(tab: BrowserTab) {
  boxes = tab.bounding_boxes(css(".call p, .paddle"))
  expect boxes[0].y + boxes[0].height <= boxes[1].y
  expect not tab.overflows_horizontally(css(".call, .call *"))
}

test "on the narrowest phones, the words say that Old Gannet can't pay, clear of the buttons" {
  tab = open_on_touch_screen(Setup { ..against_gannet, red_coins: 20 }, each(320, 328), 640)
  expect tab.texts(css(".call p"))
    == ["You can pay Old Gannet 20 for a stall, or drop it to 19, which Old Gannet can’t pay."]
  expect_words_readable(tab)
  places = tab.bounding_boxes(css(".paddle button"))
  let_it_drop(tab)
  expect price(tab) == "18" and tab.bounding_boxes(css(".paddle button")) == places
}
