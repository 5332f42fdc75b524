// A match is a closed game against the computer. The logbook lists the newest, and counts them all.
import json { Json }
import ./board { Width }
import ./book { Book }
import ./draft { Draft }
import ./findings { cost_of_bids, mistake_count, sales_of }
import ./game { Coins }
import ./record { Hall, Record }
import ./rival { Rival }

pub const most_listed = 50

pub table Outcome | title: Str {
  won             | "Won"
  lost            | "Lost"
  gave_up         | "Gave up"
}

// Your mistakes in a match, and the coins that your late waits and high prices cost.
pub data Slips { mistakes: Int, coins: Int }

// `record` is the match as it stood when it ended or was given up. Its slips are saved too, since
// the page only has the price book for one market at a time.
pub data Entry { at: Moment, record: Record, slips: Slips? = none }
  where record.setup.rival is not none

pub fn Entry.rival(self) -> Rival { @record.setup.rival else never }

pub fn Entry.outcome(self) -> Outcome {
  match @record.latest().winner() {
    some(:red) => :won
    some(:blue) => :lost
    none => :gave_up
  }
}

pub fn Entry.awaits_book(self, width: Width) -> Bool {
  @slips is none and @record.setup.hall.width == width and @outcome() != :gave_up
}

pub fn Entry.add_slips(edit self, book: Book) {
  if not @awaits_book(book.width) { return }
  sales = sales_of(book, @record)
  @slips = Slips { mistakes: mistake_count(sales, :red), coins: cost_of_bids(book, sales, :red) }
}

// `fewest_coins` is the least that a won match was started with.
pub data Score { won: Size = 0, lost: Size = 0, gave_up: Size = 0, fewest_coins: Coins? = none }

// Whether this is the earlier score and just one more match, by who holds the row in its market.
spec fn Score.adds_match(self, earlier: Score, record: Record) -> Bool {
  winner = record.position(record.moves.size).board.winner()
  coins = record.setup.red_coins
  is_fewest =
    winner == :red and (earlier.fewest_coins is none or coins < (earlier.fewest_coins else 0))
  @won == earlier.won + (if winner == :red { 1 } else { 0 })
    and @lost == earlier.lost + (if winner == :blue { 1 } else { 0 })
    and @gave_up == earlier.gave_up + (if winner is none { 1 } else { 0 })
    and @fewest_coins == if is_fewest { some(coins) } else { earlier.fewest_coins }
}

fn Score.with_match(self, outcome: Outcome, coins: Coins) -> Score {
  match outcome {
    :won => Score { ..self, won: @won + 1, fewest_coins: min(coins, @fewest_coins else coins) }
    :lost => Score { ..self, lost: @lost + 1 }
    :gave_up => Score { ..self, gave_up: @gave_up + 1 }
  }
}

// `counted` has the id of every match that was ever entered, and outlasts a clearing. A match can
// end twice, as when two tabs make its last move at once, or its own save fails before a reload.
//
// Nothing reads `replaces_unreadable`. Only a change is saved, so setting it is what gets an empty
// logbook saved in place of one that can't be read.
pub type Logbook {
  pub readonly entries: List<Entry> = [],
  scores: Map<(Rival, Hall), Score> = Map(),
  counted: Set<Int> = Set(),
  replaces_unreadable: Bool = false,
}
  claim @entries.size <= 50
  // No match is ever listed twice.
  claim every entry in @entries { @counted.has(entry.record.id) }
  // allow(slow-guard): there are at most 50.
  claim every later in 0..@entries.size {
    every earlier in 0..later { @entries[earlier].record.id != @entries[later].record.id }
  }
  // Nothing makes the logbook forget that it has counted a match.
  claim every method {
    every id in old @counted { @counted.has(id) }
  }

pub Entry is Json
pub Score is Json
pub Logbook is Json

pub fn Logbook.new() -> Logbook { Logbook {} }

// This is none until that rival has been played on that market.
pub fn Logbook.score(self, rival: Rival, hall: Hall) -> Score? { @scores.get((rival, hall)) }

pub fn Logbook.enter(edit self, take entry: Entry) {
  spec record = old entry.record
  spec is_new = not old @counted.has(record.id)
  claim every id: Int {
    @counted.has(id) == (id == record.id or old @counted.has(id))
  }

  claim if not is_new { identical(self, old self) }
  claim if is_new {
    @entries == [old entry] + (old @entries)[..min(old @entries.size, 49)]
  }

  claim every rival: Rival {
    every hall: Hall {
      if is_new and record.setup.rival == rival and record.setup.hall == hall {
        @score(rival, hall) is some(score)
          and score.adds_match(old @score(rival, hall) else Score {}, record)
      } else {
        @score(rival, hall) == old @score(rival, hall)
      }
    }
  }

  // Every match that's counted here gets a place in the score.
  claim @cleared_count() == old @cleared_count()

  if @counted.has(entry.record.id) { return }
  @counted.add(entry.record.id)
  (rival, setup) = (entry.rival(), entry.record.setup)
  score = @score(rival, setup.hall) else Score {}
  @scores[(rival, setup.hall)] = score.with_match(entry.outcome(), setup.red_coins)
  @entries.insert(0, entry)
  @entries.truncate(most_listed)
}

pub fn Logbook.add_slips(edit self, book: Book) {
  // It brings no match back, and changes none but for its slips.
  claim @scores == old @scores and @counted == old @counted and @entries.size == old @entries.size
  claim every at, entry in @entries {
    entry.record == (old @entries)[at].record and entry.at == (old @entries)[at].at
  }

  for edit entry in @entries { entry.add_slips(book) }
}

pub fn Logbook.clear(edit self) {
  claim @entries.is_empty() and @scores.is_empty()
  claim @counted == old @counted and @cleared_count() == @counted.size

  @entries = []
  @scores = Map()
}

// How many matches have ever been cleared away. It rises with a clearing, and with nothing else.
fn Logbook.cleared_count(self) -> i128 {
  claim never panics
  claim terminates

  @counted.size - @scores.values().sum(score => i128(score.won) + score.lost + score.gave_up)
}

// This logbook as it would be if the earlier one had been cleared before the rest were entered.
fn Logbook.without(self, earlier: Logbook) -> Logbook {
  claim every id: Int { result.counted.has(id) == @counted.has(id) }

  var rest = earlier
  rest.clear()
  for entry in reverse @entries { rest.enter(entry) }

  // A match that has already left the list can't be scored again, and mustn't be lost.
  if rest.counted == @counted { rest } else { self }
}

// A tab's `logbook` until that's saved, and what the tab has done to it since the saved one was
// `base`: perhaps a clearing, and then these matches. Those can be redone on another tab's logbook.
pub type Backlog {
  logbook: Logbook,
  base: Logbook,
  is_cleared: Bool = false,
  entries: List<Entry> = [],
}

pub Backlog is Draft {
  Value = Logbook

  fn of(saved: Logbook) -> Backlog { Backlog { logbook: saved, base: saved } }
  fn value(self) -> read Logbook { @logbook }
  fn rebased(self, saved: Logbook) -> Backlog { Backlog { ..self, logbook: @redone_on(saved) } }
}

pub fn Backlog.enter(edit self, entry: Entry) {
  @logbook.enter(entry)
  @entries.push(entry)
}

// `saved` is the saved logbook as it is now. If this is redone, it spares only later matches.
pub fn Backlog.clear(edit self, saved: Logbook) {
  @logbook.clear()
  (@base, @is_cleared, @entries) = (saved, true, [])
}

// Neither of these is redone. Slips can be worked out again, and another tab's save can be read.
pub fn Backlog.add_slips(edit self, book: Book) { @logbook.add_slips(book) }
pub fn Backlog.replace_unreadable(edit self) { @logbook.replaces_unreadable = true }

// What another tab has saved in the meantime, with these changes made to it.
fn Backlog.redone_on(self, saved: Logbook) -> Logbook {
  spec was_cleared_since = saved.cleared_count() > @base.cleared_count()

  // No match comes back after another tab's clearing.
  claim if was_cleared_since { identical(result, saved) }

  // Otherwise it counts the saved matches and the unsaved ones, and no others.
  claim if not was_cleared_since {
    every id: Int {
      result.counted.has(id)
        == (saved.counted.has(id) or @entries.any(entry => entry.record.id == id))
    }
  }

  // Unless this tab cleared it, each match that's new to it adds just one to the score, and those
  // that another tab saved first change nothing.
  claim if not @is_cleared { result.cleared_count() == saved.cleared_count() }
  claim if not @is_cleared and @entries.all(entry => saved.counted.has(entry.record.id)) {
    identical(result, saved)
  }

  if saved.cleared_count() > @base.cleared_count() { return saved }
  var logbook = if @is_cleared { saved.without(@base) } else { saved }
  for entry in @entries { logbook.enter(entry) }
  logbook
}

fn is_match_in_play(game: Record) -> Bool { game.setup.rival is not none and game.is_book_closed() }

pub fn is_match_under_way(game: Record) -> Bool {
  is_match_in_play(game) and game.last_choice() is not none
}

// The match that ends or is given up when `next` takes this game's place, if any.
pub fn match_to_enter(game: Record, next: Record) -> Record? {
  spec is_in_play =
    not game.is_open_for_good() and game.setup.rival is not none and game.latest().stage != :won
  spec is_under_way = is_in_play and game.last_choice() is not none

  // Practice, other open games, games between friends and games that are over are never entered.
  claim if not is_in_play { result is none }

  // A match is entered at the move that ends it, and at no earlier one.
  claim if is_in_play and next.goes_on_from(game) {
    if next.latest().stage == :won { result == next } else { result is none }
  }

  // Another game or an opened book gives it up, just if it's under way.
  claim if next.id != game.id or next.is_opened {
    if is_under_way { result == game } else { result is none }
  }

  // There's no way out of a match that's under way which leaves it uncounted.
  claim if is_under_way and result is none {
    next.id == game.id and next.is_book_closed() and next.moves.starts_with(game.moves)
  }

  if not is_match_in_play(game) { return none }
  if next.goes_on_from(game) {
    return if next.is_book_closed() { none } else { next }
  }

  if is_match_under_way(game) { game } else { none }
}
