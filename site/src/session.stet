// The game that's being played. It's saved at each move, so it outlasts a reload.
import storage
import widgets/toasts
import ./board { Side, Stall }
import ./book { Book }
import ./clerk { Clerk }
import ./game { Coins, Game, Move }
import ./going_back
import ./keeping { kept }
import ./log_keeper
import ./logbook { match_to_enter }
import ./lots { lots_of }
import ./questions
import ./record { Record }
import ./settings

const forced_drop_time = 70ms
const left_bid_time = 120ms
const rival_bid_time = 450ms
const rival_placing_time = 1200ms
const takeover_time = 400ms

live slot = storage.slot("game", Record {}, shows_notice: false)

live saved =
  kept(@slot, "game", Record {}, redo: newer => newer, on.outside_change: hear_other_tab())

pub live record = @saved.value
pub live setup = @record.setup
pub live game = @record.latest()
pub live lots = lots_of(@record)
pub live lot = @lots[@lots.size - 1]

pub var has_solver_failed = false

// This is none until the book for this game's market has been worked out.
live rivals_book: Frozen<Book>? = if clerk.latest_book?.width == @game.board.width {
  clerk.latest_book
} else {
  none
}

pub live is_book_ready = @rivals_book is not none
pub live is_book_closed = @record.is_book_closed()

// The views get no book while it's closed, so they have nothing to give away.
pub live book: Frozen<Book>? = if @is_book_closed { none } else { @rivals_book }

task work_out_book {
  restart on @setup.hall

  @has_solver_failed = false
  outcome = await Clerk.work_out(@setup.hall.width)
  @has_solver_failed = outcome is not :finished
}

// A person who plays the computer can leave a bid, and the clock then waits and buys for them.
// `record` is the game as far as the bid has been carried.
data LeftBid { record: Record, price: Coins }

var last_left_bid: LeftBid? = none

pub live left_bid: Coins? = @biddable.first_where(price => @last_left_bid == bid_on_this_lot(price))

fn bid_on_this_lot(price: Coins) -> LeftBid { LeftBid { record: @record, price } }

// A bid lasts while the price falls. Anything else ends it for good, whichever tab did it.
fn carry_bid() {
  left = @last_left_bid.take() else return
  if @record.has_only_waits_since(left.record) { @last_left_bid = bid_on_this_lot(left.price) }
}

pub live biddable: List<Coins> = @game.offers()
  .filter(((_, offer)) => @setup.is_you(offer.turn) and offer.allows(:buy))
  .map(((price, _)) => price)

pub fn toggle_bid(price: Coins) {
  @last_left_bid = if @left_bid == price { none } else { bid_on_this_lot(price) }
}

// A browser has no lock on its storage, so an idle tab's save could land on top of the player's. It
// leaves the clock to the tab that moved last, and only takes over if that one stops.
var is_watching = false

fn hear_other_tab() {
  @is_watching = true
  going_back.withdraw_undo()
  carry_bid()
  retry_saves_soon()
}

// Another tab's move shows that there may be room again. That tab may be about to save the logbook
// too, and so may a third, so this one waits for a time of its own.
action retry_saves_soon() {
  restart if running

  if not keeping.has_unsaved { return }
  await sleep(takeover_time + 1ms * Random.below(400))
  retry_saves()
}

fn retry_saves() {
  log_keeper.retry_save()
  settings.retry_save()
}

// Saves what follows from the game that this tab has seen. If another tab has moved in the
// meantime, its game is kept instead, and this returns false.
pub fn save(next: Record) -> Bool {
  seen = @record
  is_saved = @saved.change(it => {
    if it != seen { return false }
    it = next
    true
  })

  retry_saves()

  // Only the tab whose save stands enters a match.
  if is_saved and match_to_enter(seen, next) is some(decided) { log_keeper.enter(decided) }
  @is_watching = not is_saved
  carry_bid()
  is_saved
}

// The new game's first drop is saved at once. That moves the old text to "game.unread", so a reload
// finds nothing to announce.
task announce_unreadable_save {
  if not @saved.is_unreadable { return }
  toasts.show("Your saved game couldn’t be read, so this is a new one.", duration: 10s)
  make(:wait)
}

pub fn open_book() {
  if await questions.may_give_up("Open the book?") and @is_book_closed {
    _ = save(@record.opened())
  }
}

// A person is only asked about a price that they can pay, since the clock skips the rest.
pub fn may_bid(side: Side, move: Move) -> Bool {
  @game.turn == side and @setup.is_person(side) and @game.allows(:buy) and @game.allows(move)
}

pub fn bid(side: Side, move: Move) {
  if may_bid(side, move) { make(move) }
}

// The person who has to pick a stall now, if any.
pub live placer: Side? = if @game.stage == :placing and @setup.is_person(@game.turn) {
  @game.turn
} else {
  none
}

pub fn place(stall: Stall) {
  if @placer is not none { make(:place(stall)) }
}

// A move is dropped if it's against the rules, or if another tab has moved in the meantime.
fn make(move: Move) {
  if @game.allows(move) { _ = save(@record.with_move(move)) }
}

task run_clock {
  restart on @record, @left_bid, @is_book_ready

  (move, delay) = automatic_move() else return
  await sleep(if @is_watching { delay + takeover_time } else { delay })
  make(move)
}

// The next move if no person has to choose it, and how long it should seem to take.
fn automatic_move() -> (Move, Duration)? {
  if @game.forced_move() == :wait { return (:wait, forced_drop_time) }
  if @game.stage == :won { return none }
  if @setup.is_person(@game.turn) {
    return (if @lot.price == (try @left_bid) { :buy } else { :wait }, left_bid_time)
  }

  move = (try @setup.rival).choose(try @rivals_book, @game, @record.seed)
  (move, if @game.stage == :placing { rival_placing_time } else { rival_bid_time })
}
