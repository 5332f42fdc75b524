import test_tabs { css, open_tab }

with test_tabs

test "the market draws each stall in its owner's color, and lights a winning row" {
  tab = open_tab("/")
  for name in ["B1", "A1", "B2", "A2", "C3", "A3", "C4"] { tab.click("{name}, free") }
  expect tab.is_visible("B1, Red") and tab.is_visible("A1, Blue")
  expect tab.count(css(".in-row.side-red")) == 4 and tab.count(css(".in-row")) == 4
}
