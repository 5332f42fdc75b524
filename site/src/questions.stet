// What a person is asked before their game is lost. Each `may_` function returns whether to go
// ahead.
import widgets/dialog
import widgets/toasts
import ./logbook { is_match_under_way }
import ./session

const giving_up = "That gives up this match, and the logbook will say so."

// Asks if a match is under way.
pub fn may_give_up(question: Str) -> Bool {
  not is_match_under_way(session.record) or await agrees(question, giving_up, "Give up")
}

// Asks if the game is unfinished and a person has made a choice in it, whether or not it's a match.
pub fn may_leave(question: Str) -> Bool {
  if is_match_under_way(session.record) { return await may_give_up(question) }
  session.game.stage == :won
    or session.record.last_choice() is none
    or await agrees(question, "It takes the place of your unfinished game.", "Leave this game")
}

// The clock goes on while the question shows, and a yes only holds for the game that it was about.
fn agrees(question: Str, detail: Str, accept: Str) -> Bool {
  asked_about = copy session.record
  if not await dialog.confirm(question, detail: detail, accept: accept, is_destructive: true) {
    return false
  }

  if session.record.is_same_game(asked_about) { return true }
  toasts.show("Another tab has changed the game, so nothing was given up.")
  false
}
