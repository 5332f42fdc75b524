// The game that's being played. It's saved at each move, so it outlasts a reload.
import storage
import widgets/dialog
import widgets/toasts
import ./board { Side, Stall }
import ./book { Book }
import ./clerk { Clerk }
import ./game { Coins, Game, Move }
import ./keeping { kept }
import ./link { game_in }
import ./log_keeper
import ./logbook { is_match_under_way, match_to_enter }
import ./lots { lots_of }
import ./mistakes { Mistake }
import ./record { Record, Setup }
import ./remarks { Sale, sales_of }
import ./settings

const forced_drop_time = 70ms
const left_bid_time = 120ms
const rival_bid_time = 450ms
const rival_placing_time = 1200ms
const takeover_time = 400ms

live slot = storage.slot("game", Record {}, shows_notice: false)

live saved =
  kept(@slot, "game", Record {}, redo: newer => newer, on.outside_change: hear_other_tab())

pub live record = @saved.value
pub live setup = @record.setup
pub live game = @record.latest()
pub live lots = lots_of(@record)
pub live lot = @lots[@lots.size - 1]

pub var has_solver_failed = false

// This is none until the book for this game's market has been worked out.
live rivals_book: Frozen<Book>? = if clerk.latest_book?.width == @game.board.width {
  clerk.latest_book
} else {
  none
}

pub live is_book_ready = @rivals_book is not none
pub live is_book_closed = @record.is_book_closed()

// The views get no book while it's closed, so they have nothing to give away.
pub live book: Frozen<Book>? = if @is_book_closed { none } else { @rivals_book }

// The lots of a finished game, as the review sees them.
pub live sales: List<Sale> = if @game.stage == :won and @book is some(known) {
  sales_of(known, @record)
} else {
  []
}

task work_out_book {
  restart on @setup.hall

  @has_solver_failed = false
  outcome = await Clerk.work_out(@setup.hall.width)
  @has_solver_failed = outcome is not :finished
}

// A person who plays the computer can leave a bid, and the clock then waits and buys for them.
// `record` is the game as far as the bid has been carried.
data LeftBid { record: Record, price: Coins }

var last_left_bid: LeftBid? = none

pub live left_bid: Coins? = @biddable.first_where(price => @last_left_bid == bid_on_this_lot(price))

fn bid_on_this_lot(price: Coins) -> LeftBid { LeftBid { record: @record, price } }

// A bid lasts while the price falls. Anything else ends it for good, whichever tab did it.
fn carry_bid() {
  left = @last_left_bid.take() else return
  if @record.has_only_waits_since(left.record) { @last_left_bid = bid_on_this_lot(left.price) }
}

pub live biddable: List<Coins> = @game.offers()
  .filter(((_, offer)) => @setup.is_you(offer.turn) and offer.allows(:buy))
  .map(((price, _)) => price)

pub fn toggle_bid(price: Coins) {
  @last_left_bid = if @left_bid == price { none } else { bid_on_this_lot(price) }
}

// A browser has no lock on its storage, so an idle tab's save could land on top of the player's. It
// leaves the clock to the tab that moved last, and only takes over if that one stops.
var is_watching = false

fn hear_other_tab() {
  @is_watching = true
  replay.stop()
  carry_bid()
  retry_saves_soon()
}

// Another tab's move shows that there may be room again. That tab may be about to save the logbook
// too, and so may a third, so this one waits for a time of its own.
action retry_saves_soon() {
  restart if running

  if not keeping.has_unsaved { return }
  await sleep(takeover_time + 1ms * Random.below(400))
  retry_saves()
}

fn retry_saves() {
  log_keeper.retry_save()
  settings.retry_save()
}

// Saves what follows from the game that this tab has seen. If another tab has moved in the
// meantime, its game is kept instead, and this returns false.
fn save(next: Record) -> Bool {
  seen = @record
  is_saved = @saved.change(it => {
    if it != seen { return false }
    it = next
    true
  })

  retry_saves()

  // Only the tab whose save stands enters a match.
  if is_saved and match_to_enter(seen, next) is some(decided) { log_keeper.enter(decided) }
  @is_watching = not is_saved
  carry_bid()
  is_saved
}

// The new game's first drop is saved at once. That moves the old text to "game.unread", so a reload
// finds nothing to announce.
task announce_unreadable_save {
  if not @saved.is_unreadable { return }
  toasts.show("Your saved game couldn’t be read, so this is a new one.", duration: 10s)
  make(:wait)
}

const giving_up = "That gives up this match, and the logbook will say so."

// The clock goes on while the question shows, and a yes only holds for the game that it was about.
fn agrees(question: Str, detail: Str, accept: Str) -> Bool {
  asked_about = copy @record
  if not await dialog.confirm(question, detail: detail, accept: accept, is_destructive: true) {
    return false
  }

  if @record.is_same_game(asked_about) { return true }
  toasts.show("Another tab has changed the game, so nothing was given up.")
  false
}

fn may_give_up(question: Str) -> Bool {
  not is_match_under_way(@record) or await agrees(question, giving_up, "Give up")
}

pub fn open_book() {
  if await may_give_up("Open the book?") and @is_book_closed { _ = save(@record.opened()) }
}

// Where Take back would lead, if it may be used.
pub live before_last_choice: Record? = if @record.last_choice() is some(move_count) {
  @record.taken_back(move_count)
} else {
  none
}

pub fn take_back() {
  if @before_last_choice is some(earlier) { _ = save(earlier) }
}

// A replay throws away the end of the game, so it can be undone for a while, or until a new game
// begins or another tab moves.
pub action replay(mistake: Mistake) {
  restart if running

  finished = copy @record
  earlier = finished.taken_back(mistake.move_count) else return
  if not save(earlier) { return }

  // The notice is only clear of the stalls at the top of the page.
  Window.scroll("html", 0, 0)
  if await toasts.show_with_button("You’re back in lot {mistake.lot_number()}.", "Undo") {
    _ = save(finished)
  }
}

fn new_id() -> Int { Random.below(1 << 52) }

// Returns false if the person would rather go on with their match.
pub fn start(chosen: Setup) -> Bool {
  if not await may_give_up("Start another game?") { return false }
  replay.stop()
  fresh = Record { setup: chosen, seed: u16(Random.below(65_536)), id: new_id() }
  if not save(fresh) {
    toasts.show("Another tab has played on, so here’s its game in place of a new one.")
  }

  true
}

// The review is of one game, so any change to the game closes it.
var reviewed: Record? = none

pub live is_reviewing = @reviewed == @record

pub fn begin_review() { @reviewed = @record }

pub fn end_review() { @reviewed = none }

// Asks first if this game is unfinished, and a person has made a choice in it.
fn may_leave(question: Str) -> Bool {
  if is_match_under_way(@record) { return await may_give_up(question) }
  @game.stage == :won
    or @record.last_choice() is none
    or await agrees(question, "It takes the place of your unfinished game.", "Leave this game")
}

// Puts a logged match in place of this game. Returns false if the person would rather go on.
pub fn review_logged(logged: Record) -> Bool {
  if not await may_leave("Review that match?") { return false }
  replay.stop()
  if save(logged) {
    begin_review()
  } else {
    toasts.show("Another tab has played on, so here’s its game in place of the review.")
  }

  true
}

// Puts a link's game in place of this one. Returns false if this one stays.
pub fn open_link(link: Str) -> Bool {
  linked = game_in(link, new_id()) else {
    toasts.show("That link couldn’t be opened. It may be cut short or mistyped.", duration: 10s)
    return false
  }

  if not await may_leave("Open the link’s game?") { return false }
  replay.stop()
  if not save(linked) {
    toasts.show("Another tab has played on, so here’s its game in place of the link’s.")
    return false
  }

  if @game.stage == :won { begin_review() }
  true
}

// A person is only asked about a price that they can pay, since the clock skips the rest.
pub fn may_bid(side: Side, move: Move) -> Bool {
  @game.turn == side and @setup.is_person(side) and @game.allows(:buy) and @game.allows(move)
}

pub fn bid(side: Side, move: Move) {
  if may_bid(side, move) { make(move) }
}

// The person who has to pick a stall now, if any.
pub live placer: Side? = if @game.stage == :placing and @setup.is_person(@game.turn) {
  @game.turn
} else {
  none
}

pub fn place(stall: Stall) {
  if @placer is not none { make(:place(stall)) }
}

// A move is dropped if it's against the rules, or if another tab has moved in the meantime.
fn make(move: Move) {
  if @game.allows(move) { _ = save(@record.with_move(move)) }
}

task run_clock {
  restart on @record, @left_bid, @is_book_ready

  (move, delay) = automatic_move() else return
  await sleep(if @is_watching { delay + takeover_time } else { delay })
  make(move)
}

// The next move if no person has to choose it, and how long it should seem to take.
fn automatic_move() -> (Move, Duration)? {
  if @game.forced_move() == :wait { return (:wait, forced_drop_time) }
  if @game.stage == :won { return none }
  if @setup.is_person(@game.turn) {
    return (if @lot.price == (try @left_bid) { :buy } else { :wait }, left_bid_time)
  }

  move = (try @setup.rival).choose(try @rivals_book, @game, @record.seed)
  (move, if @game.stage == :placing { rival_placing_time } else { rival_bid_time })
}
