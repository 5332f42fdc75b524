// The clock makes the moves that no person has to choose: forced drops, a left bid's moves and the
// computer's.
import ./book_keeper
import ./game { Move }
import ./left_bids
import ./session

const forced_drop_time = 70ms
const left_bid_time = 120ms
const rival_bid_time = 450ms
const rival_placing_time = 1200ms

// A browser has no lock on its storage, so an idle tab's save could land on top of the player's. It
// leaves the clock to the tab that moved last, and only takes over if that one is this late.
const takeover_time = 400ms

task run_clock {
  restart on session.record, left_bids.current, book_keeper.is_ready

  (move, delay) = automatic_move() else return
  await sleep(if session.is_watching { delay + takeover_time } else { delay })
  session.make(move)
}

// The next move if no person has to choose it, and how long it should seem to take.
fn automatic_move() -> (Move, Duration)? {
  game = session.game
  if game.forced_move() == :wait { return (:wait, forced_drop_time) }
  if game.stage == :won { return none }
  if session.setup.is_person(game.turn) {
    return (if session.lot.price == (try left_bids.current) { :buy } else { :wait }, left_bid_time)
  }

  move = try book_keeper.rivals_move()
  (move, if game.stage == :placing { rival_placing_time } else { rival_bid_time })
}
