import test_tabs { BrowserTab, css, open_tab, wait }
import ./page_helpers {
  expect_caught_up, friends, open_game, open_review, play_elsewhere, price, purses, saved_game,
}

with test_tabs

test "a tab that hasn't heard of another's move drops its own, and catches up" {
  tab = open_game(friends, [(0, 0)])
  newer = play_elsewhere(tab)
  tab.click(each("Buy for 12", css(".side-blue .wait"), "Take back"))
  expect_caught_up(tab, newer)
}

test "a game outlasts a reload, and two tabs run one clock between them" {
  tab = open_game(friends)
  other = open_tab("/")
  tab.click("Buy for 12")
  other.click("B2, free")
  wait(2s)
  tab.click(css(".side-blue .wait"))
  wait(2s)
  tab.reload()
  expect price(tab) == "22" and price(other) == "22"
  expect purses(tab) == ["0 coins", "24 coins"] and tab.is_visible("B2, Red")
}

type Step = play_on | take_back | replay | undo | play_again | new_game

// A step does nothing if its button isn't there.
fn perform(tab: BrowserTab, step: Step) {
  buttons: List<Text> = match step {
    :play_on => [css(".wait[aria-disabled=false]")]
    :take_back => ["Take back"]
    :replay => ["Review the game", css(".mistake button")]
    :undo => ["Undo"]
    :play_again => ["Back to the result", "Play again"]
    :new_game => ["New game", "Open the market"]
  }

  if step == :play_on { wait(1s) }
  for button in buttons {
    if tab.count(button) > 0 and tab.is_enabled(button) { tab.click(button) }
  }
}

// Whatever is pressed, and in whatever order, nobody loses a game that they didn't ask to end.
test "a saved game only gives way to another when a new one is asked for" (steps: [Step; 5]) {
  tab = open_review()
  for step in steps {
    earlier = saved_game(tab)
    perform(tab, step)
    later = saved_game(tab)
    if (later.setup, later.seed) != (earlier.setup, earlier.seed) {
      expect step is :play_again | :new_game
    } else if not later.moves.starts_with(earlier.moves) {
      expect step is :take_back | :replay | :undo
    }
  }
}
