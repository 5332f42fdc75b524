// The moves that a person chooses.
import ./board { Side, Stall }
import ./game { Move }
import ./session

// A person is only asked about a price that they can pay, since the clock skips the rest.
pub fn may_bid(side: Side, move: Move) -> Bool {
  game = session.game
  game.turn == side and session.setup.is_person(side) and game.allows(:buy) and game.allows(move)
}

pub fn bid(side: Side, move: Move) {
  if may_bid(side, move) { session.make(move) }
}

// The person who has to pick a stall now, if any.
pub live placer: Side? = if session.game.stage == :placing
    and session.setup.is_person(session.game.turn) {
  session.game.turn
} else {
  none
}

pub fn place(stall: Stall) {
  if @placer is not none { session.make(:place(stall)) }
}
