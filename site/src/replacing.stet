// Putting another game in place of the current one: a new game, a logged match or a link's game.
import widgets/toasts
import ./going_back
import ./link { game_in }
import ./questions { may_give_up, may_leave }
import ./record { Record, Setup }
import ./reviewing
import ./session

// It's `canceled` if nothing was tried, as when the person would rather go on with their game. It's
// `overtaken` if another tab had played on, so that the page now shows that tab's game.
pub type Replacement = done | canceled | overtaken

pub fn start(chosen: Setup) -> Replacement {
  if not await may_give_up("Start another game?") { return :canceled }
  replace_game(Record { setup: chosen, seed: u16(Random.below(65_536)), id: new_id() }, "a new one")
}

pub fn open_logged(logged: Record) -> Replacement {
  if not await may_leave("Review that match?") { return :canceled }
  replace_game(logged, "the review")
}

pub fn open_link(link: Str) -> Replacement {
  linked = game_in(link, new_id()) else {
    toasts.show("That link couldn’t be opened. It may be cut short or mistyped.", duration: 10s)
    return :canceled
  }

  if not await may_leave("Open the link’s game?") { return :canceled }
  replace_game(linked, "the link’s")
}

fn new_id() -> Int { Random.below(1 << 52) }

// A finished game opens at its review. `name` is what a notice calls the game that was wanted.
fn replace_game(wanted: Record, name: Str) -> Replacement {
  going_back.withdraw_undo()
  if not session.save(wanted) {
    toasts.show("Another tab has played on, so here’s its game in place of {name}.")
    return :overtaken
  }

  if session.game.stage == :won { reviewing.open() }
  :done
}
