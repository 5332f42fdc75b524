// Whatever is pressed, and in whatever order, nobody loses a game that they didn't ask to end.
import test_tabs { BrowserTab, becomes_true, css, open_tab, wait }
import ./page_helpers { against_gannet, open_game, open_review, record_of, saved_game, store_game }

with test_tabs

type Step = play_on | take_back | replay | undo | play_again | new_game

// A step does nothing if its button isn't there.
fn perform(tab: BrowserTab, step: Step) {
  buttons: List<Text> = match step {
    :play_on => [css(".wait[aria-disabled=false]")]
    :take_back => ["Take back"]
    :replay => ["Review the game", css(".mistake button")]
    :undo => ["Undo"]
    :play_again => ["Back to the result", "Play again"]
    :new_game => ["New game", "Open the market"]
  }

  if step == :play_on { wait(1s) }
  for button in buttons {
    if tab.count(button) > 0 and tab.is_enabled(button) { tab.click(button) }
  }
}

test "a saved game only gives way to another when a new one is asked for" (steps: [Step; 5]) {
  tab = open_review()
  for step in steps {
    earlier = saved_game(tab)
    perform(tab, step)
    later = saved_game(tab)
    if (later.setup, later.seed) != (earlier.setup, earlier.seed) {
      expect step is :play_again | :new_game
    } else if not later.moves.starts_with(earlier.moves) {
      expect step is :take_back | :replay | :undo
    }
  }
}

// The bid may be waiting, have bought, or have lapsed because the rival bought first.
test "a game that's taken back waits for its player, whatever bid was left in whichever tab" {
  tab = open_game(against_gannet)
  other = open_tab("/")
  tab.click("Leave a bid of {each(4, 0)}")
  wait(each(300ms, 6s))
  each(tab, other).click("Take back")
  taken_back = saved_game(tab)
  wait(5s)
  expect saved_game(tab) == taken_back
}

// These are a price that nobody can pay, the rival's bid and its stall, and the time that each
// takes.
test "a tab leaves each automatic move to the tab that moved last, unless that has gone" {
  (move_count, due): (Size, Duration) = each((1, 70ms), (13, 450ms), (22, 1200ms))
  tab = open_game(against_gannet)
  moved = record_of(against_gannet, [(3, 4)]).rewound(move_count)
  store_game(tab, moved)
  wait(due + 200ms)
  expect saved_game(tab) == moved
  expect becomes_true(500ms, () => saved_game(tab).moves.size > move_count)
}
