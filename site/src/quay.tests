// Where things are on the screen. These tests need Chromium.
import test_tabs { BrowserTab, css, wait }
import ./page_helpers { open_review }

with test_tabs

fn is_under_notice(tab: BrowserTab, selector: Str) -> Bool {
  notices = tab.bounding_boxes(css(".toast"))
  tab.bounding_boxes(css(selector)).any(box => notices.any(notice => notice.overlaps(box)))
}

test "on a phone, a replay's notice leaves the bid buttons and the stalls uncovered" {
  tab = open_review()
  tab.resize(375, 667)
  tab.click("Replay")
  wait(9s)
  expect tab.is_visible("Undo") and tab.count(css(".paddle button")) == 4
  expect not is_under_notice(tab, ".paddle button, .pitch")
}
