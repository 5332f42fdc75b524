import test_tabs
import ./page_helpers { expect_caught_up, open_review, play_elsewhere }

with test_tabs

test "a new game from an old result doesn't erase another tab's game, and the page says why" {
  tab = open_review()
  (way_in, button) = each(("Back to the result", "Play again"), ("New game", "Open the market"))
  tab.click(way_in)
  newer = play_elsewhere(tab)
  tab.click(button)
  expect tab.is_visible("Another tab has played on, so here’s its game in place of a new one.")
  expect_caught_up(tab, newer)
}
