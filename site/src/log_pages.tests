import json
import test_tabs { css, open_blank_tab, open_tab, wait }
import ./page_helpers {
  against_gannet, answer, before_last_stall, blue_wins_in_four, end_game, expect_to_fit, friends,
  gannet_match, headline, let_it_drop, logged, open_game, open_two_wins, pip_match, record_of,
  red_wins_in_four, scores, start_game, store_game,
}
import ./record { Setup }

with test_tabs

test "an empty logbook says how to begin a match" {
  tab = open_game(against_gannet)
  tab.click("Logbook")
  expect tab.has_text(css(".logbook"), "To begin one, press New game")
  expect tab.count(css(".logbook table")) == 0
}

test "a match that ends while two tabs are open is in both, once, even after they reload" {
  tab = open_game(against_gannet)
  other = open_tab("/")
  end_game(tab, gannet_match, blue_wins_in_four)
  for _ in 0..2 {
    for shown in [tab, other] {
      expect logged(shown)
        == ["Mar 1, 2027 | Old Gannet | 3 × 3 | 12 | Lost | 0 | 5 coins | Review"]
      expect scores(shown) == ["Old Gannet | 3 × 3 | 0 | 1 | 0"]
      shown.reload()
      wait(2s)
    }
  }
}

test "the newest match is first, and the score has the fewest coins that were won with" {
  tab = open_two_wins()
  expect logged(tab) == [
    "Mar 1, 2027 | Pip | 3 × 3 | 12 | Won | 0 | 1 coin | Review",
    "Mar 1, 2027 | Pip | 3 × 3 | 20 | Won | 0 | 15 coins | Review",
  ]
  expect scores(tab) == ["Pip | 3 × 3 | 2 | 0 | 0 | 12"]
}

test "a match has the date that it was where it's read" {
  _ = open_two_wins()
  tab = open_blank_tab()
  tab.set_time_zone("Pacific/Honolulu")
  tab.visit("/")
  expect logged(tab)[0].starts_with("Feb 28, 2027 | Pip")
}

test "the list keeps the newest 50, and the score still counts the rest" {
  set_time_limit(480s)
  tab = open_two_wins()
  start_game(tab, ["Morag"])
  for _ in 0..49 {
    let_it_drop(tab)
    start_game(tab)
    answer(tab, true)
  }

  expect logged(tab)
    == List<Text>.filled(49, "Mar 1, 2027 | Morag | 3 × 3 | 12 | Gave up")
      + ["Mar 1, 2027 | Pip | 3 × 3 | 12 | Won | 0 | 1 coin | Review"]
  expect scores(tab) == ["Pip | 3 × 3 | 2 | 0 | 0 | 12", "Morag | 3 × 3 | 0 | 0 | 49"]
}

test "neither an open game nor one between friends is logged" {
  tab = open_game(against_gannet)
  setup = each(against_gannet, Setup { ..friends, is_closed: true })
  end_game(tab, setup, red_wins_in_four)
  expect tab.is_visible("Play again") and logged(tab) == []
}

test "a game that was saved before there was a logbook is open, and isn't logged" {
  whole = record_of(against_gannet, red_wins_in_four)
  moves = json.encode(before_last_stall(whole).moves)
  setup = `{"setup":{"hall":"small","red_coins":12,"rival":"gannet"},"seed":7,"moves":`
  tab = open_blank_tab()
  tab.store(:local, "game", setup + moves + "}")
  tab.visit("/")
  wait(1s)
  expect tab.count(css(".need")) == 2 and logged(tab) == []
  tab.click("A1, free")
  expect headline(tab) == "You win!" and logged(tab) == []
}

// In a test, a worker takes 10 ms.
test "a match that ends before the book is ready is entered at once, and gets its figures later" {
  whole = record_of(pip_match, red_wins_in_four)
  tab = open_blank_tab()
  store_game(tab, before_last_stall(whole))
  tab.visit("/")
  tab.click("A1, free")
  expect tab.is_disabled("Review the game")
  expect logged(tab) == ["Mar 1, 2027 | Pip | 3 × 3 | 12 | Won | Review"]
  wait(1s)
  expect logged(tab) == ["Mar 1, 2027 | Pip | 3 × 3 | 12 | Won | 0 | 1 coin | Review"]
}

test "How to play explains the closed book and the logbook" {
  tab = open_game(against_gannet)
  tab.click("How to play")
  expect tab.has_text(css(".help"), "choose the price book Closed in New game")
  expect tab.has_text(css(".help"), "lists the newest 50 matches")
}

test "the logbook can be read without scrolling sideways, from 320 px up" {
  set_time_limit(120s)
  tab = open_two_wins()
  end_game(tab, gannet_match, blue_wins_in_four)
  start_game(tab)
  let_it_drop(tab)
  tab.click("Open the book")
  answer(tab, true)
  tab.click("Logbook")
  for width in [320, 375, 600, 769, 833, 850, 860, 880, 900, 1280] {
    tab.resize(width, 640)
    expect_to_fit(tab, ".logbook", ".logbook td")
    frame = tab.bounding_box(css(".logbook"))
    expect frame.x >= 0.0 and frame.x + frame.width <= F64(width)
  }
}
