import test_tabs { css, wait }
import ./page_helpers { friends, open_game, store_game }
import ./record { Record }

with test_tabs

// In a test, a worker takes 10 ms.
test "a book that's no longer wanted doesn't replace the one in use" {
  tab = open_game(friends)
  store_game(tab, Record {})
  wait(5ms)
  expect tab.is_visible("Working out every position…") and tab.count(css(".need")) == 0
  store_game(tab, Record { setup: friends })
  wait(7ms)
  expect tab.texts(css(".need")) == ["needs 13", "needs 12 to force a win"]
  expect tab.count(css(".alert")) == 0
}
