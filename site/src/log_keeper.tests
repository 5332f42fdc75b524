import json
import test_tabs { BrowserTab, css, open_blank_tab, open_tab, wait }
import ./page_helpers {
  against_gannet, answer, end_game, headline, logged, open_game, open_two_wins, pip_match,
  record_of, review_logged, scores,
}

with test_tabs

const win = "Mar 1, 2027 | Pip | 3 × 3 | 12 | Won | 0 | 1 coin | Review"

fn win_a_match(tab: BrowserTab) { end_game(tab, pip_match, [(2, 4), (3, 7), (7, 1), (13, 0)]) }

fn ask_to_clear(tab: BrowserTab, agrees: Bool) {
  tab.click("Logbook")
  tab.click("Clear the logbook")
  answer(tab, agrees)
  tab.click("Close")
}

test "clearing asks first, and empties the logbook though a logged match is the current game" {
  tab = open_two_wins()
  other = open_tab("/")
  review_logged(tab, 2)
  ask_to_clear(tab, false)
  expect logged(tab).size == 2
  ask_to_clear(tab, true)
  for shown in [other, tab] {
    expect logged(shown) == [] and scores(shown) == []
    shown.reload()
    wait(2s)
    expect logged(shown) == [] and headline(shown) == "You win!"
  }

  win_a_match(other)
  expect logged(tab) == [win] and scores(tab) == ["Pip | 3 × 3 | 1 | 0 | 0 | 12"]
}

test "a tab that hasn't heard of a clearing doesn't bring the old matches back" {
  tab = open_two_wins()
  tab.store(:local, "logbook", json.encode(Logbook()), is_heard: false)
  win_a_match(tab)
  expect logged(tab) == [win] and scores(tab) == ["Pip | 3 × 3 | 1 | 0 | 0 | 12"]
}

// That's so if the game's own last save was lost.
test "a cleared match doesn't come back when it ends a second time" {
  whole = record_of(pip_match, [(2, 4), (3, 7), (7, 1), (13, 0)])
  tab = open_game(against_gannet)
  for is_first in [true, false] {
    tab.store(:local, "game", json.encode(whole.rewound(whole.moves.size - 1)))
    tab.click("A1, free")
    if is_first { ask_to_clear(tab, true) }
  }

  expect headline(tab) == "You win!" and logged(tab) == []
}

const unreadable = "Your logbook couldn’t be read, so this is a new one."
const unsaved = "Your changes couldn’t be saved on this device."

test "a logbook that can't be read is announced once and kept aside, and the game goes on" {
  friendly_entry = `{"entries":[{"at":"2027-03-01T09:00:00Z","record":{"setup":{}}}]}`
  text = each("fish", "", friendly_entry)
  tab = open_blank_tab()
  tab.store(:local, "game", json.encode(record_of(against_gannet, [(2, 4)])))
  tab.store(:local, "logbook", text)
  tab.visit("/")
  wait(each(0s, 3s))
  expect tab.is_visible(unreadable) and tab.count(css(".toast")) == 1 and tab.is_visible("B2, Red")
  tab.reload()
  expect tab.count(css(".toast")) == 0 and tab.stored(:local, "logbook.unread") == text
  win_a_match(tab)
  expect logged(tab) == [win]
}

test "a logbook that's spoiled while the page is open goes on, and replaces that text" {
  tab = open_two_wins()
  tab.store(:local, "logbook", "fish", is_heard: each(true, false))
  win_a_match(tab)
  expect tab.count(css(".toast")) == 0 and tab.stored(:local, "logbook.unread") == "fish"
  expect scores(tab) == ["Pip | 3 × 3 | 3 | 0 | 0 | 12"]
}

test "a logbook that can't be saved says so" {
  tab = open_two_wins()
  tab.set_storage_full(true)
  ask_to_clear(tab, true)
  expect tab.is_visible(unsaved) and tab.count(css(".toast")) == 1
}

test "a match that couldn't be saved is counted once, after a reload or when saving works again" {
  whole = record_of(pip_match, [(2, 4), (3, 7), (7, 1), (13, 0)])
  tab = open_game(against_gannet)
  tab.store(:local, "game", json.encode(whole.rewound(whole.moves.size - 1)))
  tab.set_storage_full(true)
  tab.click("A1, free")
  expect tab.is_visible(unsaved) and tab.count(css(".toast")) == 1 and logged(tab) == [win]
  tab.set_storage_full(false)
  if each(true, false) {
    tab.click("Play again")
  } else {
    tab.reload()
    tab.click("A1, free")
  }

  wait(1s)
  expect tab.count(css(".toast")) == 0 and logged(open_tab("/")) == [win]
}
