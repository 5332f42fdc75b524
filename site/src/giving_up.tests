import test_tabs { BrowserTab, css, open_tab, wait }
import ./page_helpers {
  against_gannet, answer, before_last_stall, blue_wins_in_four, friends, gannet_match, give_up_for,
  given_up, headline, is_asking, let_it_drop, logged, open_game, open_match_under_way, price,
  record_of, red_wins_in_four, rival_name, saved_game, start_game, store_game,
}
import ./record { Record, Setup }

with test_tabs

fn ask_to_give_up(tab: BrowserTab, by_new_game: Bool) {
  if by_new_game { start_game(tab) } else { tab.click("Open the book") }
  expect is_asking(tab)
}

test "declining to give up changes nothing, and no key works from behind the question" {
  tab = open_match_under_way()
  saved = saved_game(tab)
  by_new_game = each(true, false)
  ask_to_give_up(tab, by_new_game)
  tab.press("b")
  if each(true, false) { answer(tab, false) } else { tab.press("escape") }
  if by_new_game { tab.click("Cancel") }
  expect saved_game(tab) == saved and tab.stored(:local, "logbook") is none
  expect price(tab) == "10" and tab.is_visible("Open the book")
}

test "opening the book gives up once, finishing adds nothing, and Play again starts a match" {
  tab = open_match_under_way()
  tab.click("Open the book")
  answer(tab, true)
  expect logged(tab) == [given_up]
  while not tab.is_visible("Play again") {
    tab.click("Leave a bid of {tab.texts(css(".lamp[role=button]")).last() else ""}")
    wait(10s)
  }

  tab.click("Play again")
  wait(2s)
  expect not is_asking(tab) and logged(tab) == [given_up]
  expect tab.is_visible("Open the book") and tab.count(css(".need")) == 0
}

test "starting another game only gives up a match in which you've bid, and a reload never does" {
  tab = open_game(against_gannet)
  start_game(tab, ["Closed"])
  expect headline(tab) == "Your call"
  start_game(tab)
  expect not is_asking(tab) and logged(tab) == []
  let_it_drop(tab)
  tab.reload()
  expect logged(tab) == []
  start_game(tab)
  answer(tab, true)
  expect logged(tab) == [given_up] and price(tab) == "12" and tab.count(css("dialog")) == 0
}

test "the book opens unasked before your first bid, or between friends, and nothing is logged" {
  tab = if each(true, false) {
    open_game(gannet_match)
  } else {
    open_game(Setup { ..friends, is_closed: true }, [(2, 4)])
  }

  tab.click("Open the book")
  expect not is_asking(tab) and tab.count(css(".need")) == 2
  tab.press("d")
  start_game(tab)
  expect not is_asking(tab) and logged(tab) == []
}

test "a match that two tabs give up at the same time is counted once" {
  tab = open_match_under_way()
  other = open_tab("/")
  ask_to_give_up(tab, each(true, false))
  ask_to_give_up(other, each(true, false))
  answer(tab, true)
  answer(other, true)
  expect logged(open_tab("/")) == [given_up]
}

test "a yes doesn't give up a different match, which another tab has begun meanwhile" {
  tab = open_match_under_way()
  ask_to_give_up(tab, each(true, false))
  newer = Record { setup: gannet_match, id: 1, moves: List.filled(14, :wait) }
  store_game(tab, newer, is_heard: each(true, false))
  answer(tab, true)
  expect saved_game(tab) == newer and tab.stored(:local, "logbook") is none
}

test "a yes doesn't open the book of another tab's new match, and the page says why" {
  set_time_limit(120s)
  tab = open_match_under_way()
  other = open_tab("/")
  tab.click("Open the book")
  give_up_for(other, "Pip")
  let_it_drop(other)
  answer(tab, true)
  expect tab.is_visible("Another tab has changed the game, so nothing was given up.")
  expect headline(tab) == "Your call" and price(tab) == "10" and rival_name(tab) == "Pip"
  expect tab.is_visible("The book is closed.") and logged(tab) == [given_up]
}

test "a match that ends while the question shows is lost, and not given up" {
  whole = record_of(gannet_match, blue_wins_in_four)
  tab = open_game(against_gannet)
  store_game(tab, before_last_stall(whole))
  ask_to_give_up(tab, each(true, false))
  wait(2s)
  if is_asking(tab) { answer(tab, true) }
  expect logged(tab) == ["Mar 1, 2027 | Old Gannet | 3 × 3 | 12 | Lost | 0 | 5 coins | Review"]
}

test "a match that two tabs end before either hears of the other is counted once" {
  tab = open_game(against_gannet)
  whole = record_of(gannet_match, red_wins_in_four)
  for _ in 0..2 {
    store_game(tab, before_last_stall(whole))
    tab.click("A1, free")
  }

  expect logged(tab) == ["Mar 1, 2027 | Old Gannet | 3 × 3 | 12 | Won | 0 | 1 coin | Review"]
}
