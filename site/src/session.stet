// The game that's being played. It's saved at each move, so it outlasts a reload.
import storage
import worker
import ./book { Book }
import ./game { Move }
import ./lots { lots_of }
import ./record { Record, Setup }

const forced_drop_time = 70ms
const rival_bid_time = 450ms
const rival_placing_time = 1200ms

live saved = storage.slot("game", Record {})

pub live record = @saved.value
pub live setup = @record.setup
pub live game = @record.latest()
pub live lots = lots_of(@record)

var solved: Frozen<Book>? = none
pub var has_solver_failed = false

// This is none until the book for this game's market has been worked out.
pub live book: Frozen<Book>? = if @solved?.width == @game.board.width { @solved } else { none }

task work_out_book {
  restart on @setup.hall

  width = @setup.hall.width
  @has_solver_failed = false
  match take await worker.run(() => Book(width)) {
    some(finished) => @solved = Frozen.of(finished)
    none => @has_solver_failed = true
  }
}

pub fn start(chosen: Setup) {
  @saved.set(Record { setup: chosen, seed: u16(Random.below(65_536)) })
}

// Makes a person's move, unless it's the computer's turn.
pub fn play(move: Move) {
  if @setup.is_person(@game.turn) { make(move) }
}

// A move is dropped if it's against the rules, or if another tab has moved in the meantime.
fn make(move: Move) {
  if not @game.allows(move) { return }
  seen = @record
  @saved.change(it => if it == seen { it = seen.with_move(move) })
}

task run_clock {
  restart on @record, @book is none

  (move, delay) = automatic_move() else return
  await sleep(delay)
  make(move)
}

// The next move if no person has to choose it, and how long it should seem to take.
fn automatic_move() -> (Move, Duration)? {
  if @game.forced_move() == :wait { return (:wait, forced_drop_time) }
  if @game.stage == :won or @setup.is_person(@game.turn) { return none }
  move = (try @setup.rival).choose(try @book, @game, @record.seed)
  (move, if @game.stage == :placing { rival_placing_time } else { rival_bid_time })
}
