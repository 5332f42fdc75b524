import json
import random
import test_tabs { BrowserTab, css, open_tab, wait }
import ./logbook { Score }
import ./page_helpers {
  against_gannet, before_last_stall, clear_logbook, headline, is_asking, logged, open_game,
  open_two_wins, pip_match, record_of, red_wins_in_four, review_logged, saved_game, scores,
  store_game, win_a_match, won_against_pip,
}
import ./record { Setup }

with test_tabs

test "clearing asks first, and empties the logbook though a logged match is the current game" {
  tab = open_two_wins()
  other = open_tab("/")
  review_logged(tab, 2)
  clear_logbook(tab, agrees: false)
  expect logged(tab).size == 2
  clear_logbook(tab)
  for shown in [other, tab] {
    expect logged(shown) == [] and scores(shown) == []
    shown.reload()
    wait(2s)
    expect logged(shown) == [] and headline(shown) == "You win!"
  }

  win_a_match(other)
  expect logged(tab) == [won_against_pip] and scores(tab) == ["Pip | 3 × 3 | 1 | 0 | 0 | 12"]
}

test "a tab that hasn't heard of a clearing doesn't bring the old matches back" {
  tab = open_two_wins()
  tab.store(:local, "logbook", json.encode(Logbook()), is_heard: false)
  win_a_match(tab)
  expect logged(tab) == [won_against_pip] and scores(tab) == ["Pip | 3 × 3 | 1 | 0 | 0 | 12"]
}

// That's so if the game's own last save was lost.
test "a cleared match doesn't come back when it ends a second time" {
  whole = record_of(pip_match, red_wins_in_four)
  tab = open_game(against_gannet)
  for is_first in [true, false] {
    store_game(tab, before_last_stall(whole))
    tab.click("A1, free")
    if is_first { clear_logbook(tab) }
  }

  expect headline(tab) == "You win!" and logged(tab) == []
}

// Each is pressed only if it's there.
const presses: List<List<Text>> = [
  ["Let it drop"],
  [css(".buy")],
  [css(".buy")],
  [css(".buy")],
  ["Take back"],
  ["Open the book"],
  ["Play again"],
  ["New game", "Open the market"],
  ["Review the game", "Replay"],
  ["Undo"],
  ["Logbook", css(".matches tr:first-child button")],
]

fn press_at_random(tab: BrowserTab, edit dice: random.Rng) {
  if dice.below(12) == 0 { return tab.reload() }
  if tab.texts(css(".open .name")).last() is some(name) { return tab.click("{name}, free") }
  for button in presses[dice.below(presses.size)] {
    if tab.count(button) == 1 and tab.is_enabled(button) { tab.click(button) }
  }

  if is_asking(tab) {
    tab.click(css(".confirm button:nth-child({1 + dice.below(2)})"))
  }

  if tab.count(css("dialog")) > 0 { tab.press("escape") }
}

// This watches the page from outside: a match is under way while Open the book shows, once the
// saved game has a choice of yours in it.
test "whatever two tabs press, each match is counted once, and a closed game keeps its secrets" {
  set_time_limit(180s)
  var dice = random.new(each(1, 2, 3)), begun = List<Int>()
  tabs = [open_game(pip_match), open_tab("/")]
  for _ in 0..80 {
    (earlier, was_closed) = (saved_game(tabs[0]), tabs[0].is_visible("Open the book"))
    press_at_random(tabs[dice.below(2)], edit dice)
    wait(3s)
    (game, is_closed) = (saved_game(tabs[0]), tabs[0].is_visible("Open the book"))
    if was_closed and game.id == earlier.id { expect game.moves.starts_with(earlier.moves) }
    if is_closed {
      expect tabs.all(tab => tab.count(css(".need, .mark, .worth")) == 0)
      if game.last_choice() is not none and not begun.has(game.id) { begun.push(game.id) }
    }

    kept = json.decode<Logbook>(tabs[0].stored(:local, "logbook") else "\{}")
    decided = begun.filter(id => not is_closed or id != game.id)
    expect kept.entries.map(entry => entry.record.id) == decided.reversed()
    score = kept.score(:pip, :small) else Score {}
    expect score.won + score.lost + score.gave_up == decided.size
  }

  expect begun.size >= 2
}

// The longest games there can be, on the large market, after 20,000 others.
test "a full logbook of the longest matches opens, and takes one more" {
  set_time_limit(180s)
  var kept = Logbook()
  setup = Setup { ..pip_match, hall: :large }
  for id in 1..=20_000 {
    kept.enter(Entry { at: Clock.now(), record: Record { setup, id } })
  }

  longest = record_of(setup, [
    (0, 0), (0, 12), (0, 1), (0, 13), (0, 2), (0, 14), (0, 7), (0, 8), (0, 5), (0, 9), (0, 6),
    (0, 10), (0, 3), (0, 4), (0, 15), (0, 11),
  ])
  for id in 1..=50 {
    kept.enter(Entry { at: Clock.now(), record: Record { ..longest, id: -id } })
  }

  tab = open_game(against_gannet)
  tab.store(:local, "logbook", json.encode(kept))
  win_a_match(tab)
  rows = logged(tab)
  expect rows.size == 50 and rows[0] == won_against_pip and scores(tab).size == 2
}
