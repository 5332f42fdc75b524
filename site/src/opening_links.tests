import test_tabs { BrowserTab, css, open_blank_tab, wait }
import ./link { link_to }
import ./page_helpers {
  against_gannet, answer, before_last_stall, friends, given_up, headline, is_asking, logged,
  lots_reviewed, open_game, open_match_under_way, open_review, pip_match, price, record_of,
  red_wins_in_four, saved_game, six_lots, store_game,
}
import ./record { Record }

with test_tabs

const refusal = "That link couldn’t be opened. It may be cut short or mistyped."

fn address_of(record: Record) -> Text { "/#{link_to(record) else panic("the book is open")}" }

fn finished_game() -> Text { address_of(record_of(pip_match, six_lots)) }

// Its clock stops at Red's call at 14.
fn unfinished_game() -> Text { address_of(record_of(friends, six_lots[..2])) }

fn paste(tab: BrowserTab, address: Str) {
  tab.visit(address)
  wait(2s)
}

// Opens the address over this page, or else in a new tab of the same browser.
fn follow(tab: BrowserTab, address: Str) -> BrowserTab {
  shown = if each(true, false) { tab } else { open_blank_tab() }
  paste(shown, address)
  shown
}

fn open_blues_call() -> BrowserTab {
  tab = open_game(friends)
  tab.press("d")
  tab
}

fn is_blues_call(tab: BrowserTab) -> Bool {
  not is_asking(tab) and headline(tab) == "Blue’s call" and price(tab) == "11"
}

test "a pasted link asks first, and once it's declined, a reload doesn't ask again" {
  tab = open_blues_call()
  saved = saved_game(tab)
  paste(tab, finished_game())
  expect is_asking(tab)
  if each(true, false) { answer(tab, false) } else { tab.press("escape") }
  expect tab.address() == "/"
  tab.reload()
  wait(2s)
  expect is_blues_call(tab) and saved_game(tab) == saved

  paste(tab, finished_game())
  answer(tab, true)
  expect lots_reviewed(tab) == 6 and tab.address() == "/"
}

test "a link that's cut short or can't be read changes nothing, and a notice says so" {
  tab = open_blues_call()
  (saved, whole) = (saved_game(tab), finished_game())
  shown = follow(tab, each(whole[..whole.size - 1], "/#gam", "/#game=%ff%🐟"))
  expect shown.is_visible(refusal) and is_blues_call(shown)
  expect saved_game(shown) == saved and shown.address() == "/"
}

test "a link asks first just if the game is unfinished, and a person has made a choice in it" {
  set_time_limit(120s)
  (tab, asks) = match each(0..5) {
    0 => (open_game(friends), false)
    1 => (open_game(pip_match), false)
    2 => (open_game(friends, six_lots), false)
    3 => (open_game(friends, [(2, 4)]), true)
    else => (open_game(against_gannet, [(2, 4)]), true)
  }

  shown = follow(tab, unfinished_game())
  expect is_asking(shown) == asks
  if asks { answer(shown, true) }
  expect tab.is_visible("Lot 3") and price(tab) == "14" and shown.address() == "/"
  expect not shown.is_visible(refusal) and tab.stored(:local, "logbook") is none
}

test "a link gives up a match that's under way, once, and its own game is never logged" {
  set_time_limit(120s)
  tab = open_match_under_way()
  paste(tab, finished_game())
  expect tab.has_text(css("dialog"), "That gives up this match")
  answer(tab, false)
  expect tab.is_visible("Open the book") and tab.stored(:local, "logbook") is none

  won = record_of(pip_match, red_wins_in_four)
  shown = follow(tab, address_of(before_last_stall(won).opened()))
  answer(shown, true)
  expect shown.count(css(".need")) == 2
  shown.click("A1, free")
  expect headline(shown) == "You win!" and logged(shown) == [given_up]
}

test "a link doesn't replace a game that another tab has begun, heard of or not" {
  newer = Record { setup: friends, id: 1, moves: List.filled(15, :wait) }
  tab = open_game(friends)
  if each(true, false) {
    store_game(tab, newer, is_heard: false)
    paste(tab, finished_game())
    expect tab.is_visible("Another tab has played on, so here’s its game in place of the link’s.")
  } else {
    tab.press("d")
    paste(tab, finished_game())
    store_game(tab, newer, is_heard: each(true, false))
    answer(tab, true)
  }

  expect saved_game(tab) == newer and price(tab) == "9"
}

test "a link that's pasted over another's question takes its place" {
  tab = open_blues_call()
  paste(tab, finished_game())
  paste(tab, unfinished_game())
  answer(tab, true)
  expect tab.is_visible("Lot 3") and price(tab) == "14" and tab.count(css("dialog")) == 0
}

test "a link that opens closes the dialog that was showing" {
  tab = open_game(friends)
  tab.click(each("How to play", "Logbook", "New game"))
  paste(tab, unfinished_game())
  expect tab.is_visible("Lot 3") and tab.count(css("dialog")) == 0
}

test "a replay can't be undone over a link's game" {
  tab = open_review()
  tab.click("Replay")
  paste(tab, unfinished_game())
  expect tab.is_visible("Undo")
  answer(tab, true)
  expect price(tab) == "14" and not tab.is_visible("Undo")
}

test "a left bid doesn't carry over to a link's game, even a later point of the same one" {
  tab = open_game(against_gannet)
  tab.click("Leave a bid of 0")
  tab.visit(address_of(Record { setup: against_gannet, moves: List.filled(16, :wait) }))
  wait(5s)
  expect headline(tab) == "Your call" and price(tab) == "8"
}

test "a link opens over a save that can't be read, even if the browser can't save" {
  tab = open_blank_tab()
  tab.store(:local, "game", "fish")
  tab.set_storage_full(each(true, false))
  paste(tab, address_of(Record { setup: friends, moves: List.filled(14, :wait) }))
  expect tab.is_visible("Your saved game couldn’t be read, so this is a new one.")
  expect headline(tab) == "Red’s call" and price(tab) == "10"
}
