// The game that's being played. It's saved at each move, so it outlasts a reload.
import storage
import ./game { Move }
import ./lots { lots_of }
import ./record { Record }

const forced_drop_time = 70ms

live saved = storage.slot("game", Record {})

pub live record = @saved.value
pub live game = @record.latest()
pub live lots = lots_of(@record)

// A move is dropped if it's against the rules, or if another tab has moved in the meantime.
pub fn play(move: Move) {
  if not @game.allows(move) { return }
  seen = @record
  @saved.change(it => if it == seen { it = seen.with_move(move) })
}

// Nobody is asked about a price that they can't pay.
task run_clock {
  restart on @record

  if @game.forced_move() != :wait { return }
  await sleep(forced_drop_time)
  play(:wait)
}
