import test_tabs { BrowserTab, css, wait }
import ./page_helpers {
  against_gannet, answer, end_game, friends, headline, is_asking, let_it_drop, logged,
  lots_reviewed, open_game, open_two_wins, pip_match, price, purses, record_of, red_wins_in_four,
  review_logged, saved_game, scores, six_lots, start_game, store_game,
}
import ./record { Record }

with test_tabs

// You buy at each of your calls, and take the last free stall.
fn buy_to_the_end(tab: BrowserTab) {
  while not tab.is_visible("Play again") {
    tab.press("b")
    if headline(tab) == "Pick your stall" {
      tab.click("{tab.texts(css(".open .name")).last() else panic("a stall is free")}, free")
    }

    wait(5s)
  }
}

test "practice adds nothing to the logbook, whose Review still shows the match as it was played" {
  set_time_limit(120s)
  entries: List<Text> = ["Mar 1, 2027 | Pip | 3 × 3 | 12 | Lost | 1 | 1 coin | Review"]
  tab = open_game(against_gannet)
  end_game(tab, pip_match, six_lots)
  expect logged(tab) == entries
  tab.click("Review the game")
  tab.click(css("[role=tab]", text: "Lot 1"))
  expect tab.texts(css(".report strong")) == [
    "A late wait, but not a mistake",
    "Pip waited too long at 3",
    "The purchase wasn’t a mistake",
  ]
  expect tab.has_text(css(".late-wait"), "You let it drop at 4")

  tab.click(css("[role=tab]", text: "Lot 3"))
  tab.click("Replay")
  expect headline(tab) == "Your call" and price(tab) == "10" and tab.is_visible("Lot 3")
  expect purses(tab)[0] == "14 coins"
  expect tab.texts(css(".side-red .need")) == ["need 13 to force a win"] and logged(tab) == entries
  tab.click("Undo")
  expect lots_reviewed(tab) == 6 and logged(tab) == entries

  tab.click("Replay")
  buy_to_the_end(tab)
  expect logged(tab) == entries
  tab.click("Review the game")
  tab.click(css("[role=tab]", text: "Lot 1"))
  review_logged(tab, 1)
  expect tab.is_visible("You overpaid at 10") and tab.count(css("dialog")) == 0
  expect tab.texts(css(".ledger tbody tr > :nth-child(3)")).join(" ") == "B2 B3 C3 B1 A1 C1"
  expect logged(tab) == entries and scores(tab) == ["Pip | 3 × 3 | 0 | 1 | 0"]
}

test "reviewing a logged match gives up the one under way, even on the other market" {
  set_time_limit(180s)
  tab = open_two_wins()
  wins = logged(tab)
  start_game(tab, ["Morag", "4 × 4"])
  let_it_drop(tab)
  saved = saved_game(tab)
  review_logged(tab, 2)
  answer(tab, false)
  tab.click("Close")
  expect saved_game(tab) == saved and logged(tab) == wins

  review_logged(tab, 2)
  answer(tab, true)
  expect lots_reviewed(tab) == 3 and tab.count(css(".pitch")) == 9
  expect tab.is_visible("You paid 0 coins for B2") and tab.count(css("dialog")) == 0
  expect logged(tab) == ["Mar 1, 2027 | Morag | 4 × 4 | 12 | Gave up"] + wins
}

test "Review asks first just if the game is unfinished, and a person has made a choice in it" {
  (game, asks): (Record, Bool) = each(
    (record_of(friends, []), false),
    (record_of(pip_match, []), false),
    (record_of(friends, [(2, 4)]), true),
    (record_of(against_gannet, [(2, 4)]), true),
    (record_of(friends, red_wins_in_four), false),
  )
  tab = open_two_wins()
  store_game(tab, game)
  wait(3s)
  review_logged(tab, 1)
  expect is_asking(tab) == asks
  if asks { answer(tab, true) }
  expect lots_reviewed(tab) == 4 and logged(tab).size == 2
}

test "a replay can't be undone over a logged match's review" {
  tab = open_two_wins()
  end_game(tab, friends, red_wins_in_four)
  tab.click("Review the game")
  tab.click("Replay")
  review_logged(tab, 2)
  expect tab.is_visible("Undo")
  answer(tab, true)
  expect lots_reviewed(tab) == 3 and not tab.is_visible("Undo")
}

test "a logged match doesn't replace a game that the tab hasn't heard of, and the page says why" {
  tab = open_two_wins()
  newer = Record { setup: pip_match, moves: List.filled(14, :wait) }
  store_game(tab, newer, is_heard: false)
  review_logged(tab, 2)
  expect tab.is_visible("Another tab has played on, so here’s its game in place of the review.")
  expect saved_game(tab) == newer and logged(tab).size == 2
}
