// What becomes of a saved game or logbook that can't be read.
import test_tabs { css, open_blank_tab, open_tab, wait }
import ./board { Width }
import ./clerk { Clerk }
import ./page_helpers {
  against_gannet, logged, open_game, open_two_wins, purses, record_of, saved_game, scores,
  store_game, win_a_match, won_against_pip,
}

with test_tabs

const unreadable_game = "Your saved game couldn’t be read, so this is a new one."
const unreadable_logbook = "Your logbook couldn’t be read, so this is a new one."

// A first game is on the large market, whose book is slow to work out and isn't needed here.
data Idle {}

Idle is Clerk {
  fn work_out(self, width: Width) -> Clerk.work_out { :finished }
}

test "a saved game that breaks the rules gives way to a new one" {
  tab = open_blank_tab()
  tab.store(:local, "game", `{"moves": ["buy"]}`)
  tab.visit("/")
  expect purses(tab) == ["12 coins", "12 coins"] and tab.is_visible("Lot 1")
}

test "a save that can't be read is announced once, and its text is kept" with Clerk = Idle {} {
  text = each("fish", "", `{"moves": ["buy"]}`)
  tab = open_blank_tab()
  tab.store(:local, "game", text)
  tab.visit("/")
  wait(each(0s, 3s))
  expect tab.is_visible(unreadable_game)
    and tab.count(css(".toast")) == 1
    and tab.is_visible("Lot 1")
  tab.reload()
  expect tab.count(css(".toast")) == 0 and tab.stored(:local, "game.unread") == text
}

test "a first visit says nothing about a save, and nor does the next" with Clerk = Idle {} {
  tab = open_tab("/")
  wait(1s)
  expect tab.count(css(".toast")) == 0
  tab.reload()
  expect tab.count(css(".toast")) == 0
}

test "a save that's spoiled while the page is open isn't announced, since its game goes on" {
  tab = open_game(against_gannet)
  tab.store(:local, "game", "fish", is_heard: each(true, false))
  tab.click("Buy for 12")
  expect tab.count(css(".toast")) == 0 and tab.stored(:local, "game.unread") == "fish"
  expect saved_game(tab).setup == against_gannet
}

test "an unreadable save is announced just once when the browser can't save" with Clerk = Idle {} {
  tab = open_blank_tab()
  tab.store(:local, "game", "fish")
  tab.set_storage_full(true)
  tab.visit("/")
  wait(3s)
  expect tab.count(css(".toast"), showing: unreadable_game) == 1 and tab.is_visible("Buy for 12")
}

test "a logbook that can't be read is announced once and kept aside, and the game goes on" {
  friendly_entry = `{"entries":[{"at":"2027-03-01T09:00:00Z","record":{"setup":{}}}]}`
  text = each("fish", "", friendly_entry)
  tab = open_blank_tab()
  store_game(tab, record_of(against_gannet, [(2, 4)]))
  tab.store(:local, "logbook", text)
  tab.visit("/")
  wait(each(0s, 3s))
  expect tab.is_visible(unreadable_logbook)
    and tab.count(css(".toast")) == 1
    and tab.is_visible("B2, Red")
  tab.reload()
  expect tab.count(css(".toast")) == 0 and tab.stored(:local, "logbook.unread") == text
  win_a_match(tab)
  expect logged(tab) == [won_against_pip]
}

test "a logbook that's spoiled while the page is open goes on, and replaces that text" {
  tab = open_two_wins()
  tab.store(:local, "logbook", "fish", is_heard: each(true, false))
  win_a_match(tab)
  expect tab.count(css(".toast")) == 0 and tab.stored(:local, "logbook.unread") == "fish"
  expect scores(tab) == ["Pip | 3 × 3 | 3 | 0 | 0 | 12"]
}

test "if neither can be read, the logbook is announced and then the game" with Clerk = Idle {} {
  tab = open_blank_tab()
  for key in ["game", "logbook"] { tab.store(:local, key, "fish") }
  tab.visit("/")

  // Notices pile upward, so the first to come is the last in the page.
  notices = tab.texts(css(".toast")).reversed()
  expect notices.size == 2
  expect notices[0].contains(unreadable_logbook) and notices[1].contains(unreadable_game)
}
