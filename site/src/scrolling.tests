// The bid buttons stay where the player left them on the screen. These tests need Chromium.
import test_tabs { BoundingBox, BrowserTab, css, wait }
import ./page_helpers { friends, headline, open_on_touch_screen, price, purses }

with test_tabs

fn buttons(tab: BrowserTab) -> List<BoundingBox> { tab.bounding_boxes(css(".paddle button")) }

// Scrolls until the lowest bid button ends this far down the window, or as near as the page goes.
fn scroll_buttons_to(tab: BrowserTab, bottom: Int) {
  lowest = buttons(tab).last() else panic("the game is in play")
  tab.scroll_by(css("html"), 0.0, (lowest.y + lowest.height - F64(bottom)).ceil())
  wait(1s)
}

// A finger touches a place on the screen, whatever has come to be there.
fn tap_at(tab: BrowserTab, box: BoundingBox) {
  page = tab.bounding_box(css("html"))
  tab.finger_down(css("html"), box.x + box.width / 2.0, box.y + box.height / 2.0 - page.y)
  tab.finger_up()
}

test "on a short phone, the buttons come back after a purchase, and a double tap doesn't bid" {
  (width, height) = each((667, 375), (375, 553))
  tab = open_on_touch_screen(friends, width, height)
  scroll_buttons_to(tab, height)
  places = buttons(tab)
  tap_at(tab, places[1])
  tap_at(tab, places[2])
  expect headline(tab) == "Blue, pick a stall" and price(tab) == "11"
  wait(1s)
  stall = tab.bounding_box("B2, free")
  tap_at(tab, stall)
  wait(each(100ms, 300ms))
  tap_at(tab, stall)
  for _ in 0..2 {
    expect headline(tab) == "Red’s call" and price(tab) == "23" and tab.is_visible("Lot 2")
    expect purses(tab) == ["23 coins", "1 coin"] and buttons(tab) == places
    wait(5s)
  }
}
