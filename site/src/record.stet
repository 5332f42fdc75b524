// A game is kept as how it began and the moves since, from which every position is replayed.
import json { Json }
import ./board { Side, Width }
import ./game { Coins, Game, Move, placing_ends_lot, total_coins }
import ./rival { Rival }

// `red_need` is the book's answer for the empty market, to show before the book is worked out.
pub table Hall | title: Str | width: Width | red_need: Coins {
  small        | "3 × 3"    | 3            | 13
  large        | "4 × 4"    | 4            | 12
}

// The computer plays Blue, unless `rival` is none. `is_closed` is how the price book begins.
pub data Setup {
  hall: Hall = :large,
  red_coins: Coins = total_coins / 2,
  rival: Rival?,
  is_closed: Bool = false,
}

pub fn Setup.is_person(self, side: Side) -> Bool { side == :red or @rival is none }

pub fn Setup.is_you(self, side: Side) -> Bool { side == :red and @rival is not none }

pub fn Setup.name(self, side: Side) -> Text {
  if @is_you(side) { "You" } else { @rival?.title else side.title }
}

// A side's name for the middle of a sentence.
pub fn Setup.whom(self, side: Side) -> Text {
  if @is_you(side) { "you" } else { @name(side) }
}

// A side's possessive, for the start of a sentence.
pub fn Setup.whose(self, side: Side) -> Text {
  if @is_you(side) { "Your" } else { "{@name(side)}’s" }
}

// `seed` decides the computer's whims, and has too few values to tell games apart, as `id` does.
// `is_opened` marks a closed game that has become an open one.
pub data Record {
  setup: Setup = Setup { rival: :pip },
  seed: u16 = 0,
  moves: List<Move> = [],
  is_opened: Bool = false,
  id: Int = 0,
} where replay(setup, moves).size == moves.size + 1

pub Hall is Json
pub Setup is Json
pub Record is Json

// Where these moves lead, by the rules.
spec fn played(setup: Setup, moves: [Move]) -> Game {
  claim result.board.width == setup.hall.width

  move = moves.last() else return Game(setup.hall.width, setup.red_coins)
  earlier = played(setup, moves[..moves.size - 1])
  if earlier.allows(move) { earlier.after(move) } else { earlier }
}

// The position after this many moves. The review's claims are about these.
pub spec fn Record.position(self, move_count: Int) -> Game {
  opaque

  require 0 <= move_count <= @moves.size

  played(@setup, @moves[..move_count])
}

// How many lots had been sold and placed after this many moves.
pub spec fn Record.lots_done(self, move_count: Int) -> Int {
  require 0 <= move_count <= @moves.size

  @moves[..move_count].count(move => move is :place(_))
}

// Stops at the first move that the rules don't allow.
fn replay(setup: Setup, moves: [Move]) -> List<Game> {
  claim 1 <= result.size <= moves.size + 1
  claim every count, game in result { game == played(setup, moves[..count]) }
  claim every count in 0..min(result.size, moves.size) {
    result[count].allows(moves[count]) == (count < result.size - 1)
  }

  var game = Game(setup.hall.width, setup.red_coins), positions: List<Game> = [game]
  for at, move in moves {
    invariant positions.size == at + 1 and positions[at] == game
    invariant every count, earlier in positions { earlier == played(setup, moves[..count]) }

    if not game.allows(move) { break }
    game = game.after(move)
    positions.push(game)
  }

  positions
}

spec fn are_legal(setup: Setup, moves: [Move]) -> Bool {
  every at, move in moves { played(setup, moves[..at]).allows(move) }
}

pub fn Record.if_legal(setup: Setup, seed: u16, moves: List<Move>, id: Int) -> Record? {
  claim (result is not none) == are_legal(setup, moves)
  claim if result is some(record) {
    (record.setup, record.seed, record.id) == (setup, seed, id)
      and record.moves == moves
      and not record.is_opened
  }

  if replay(setup, moves).size <= moves.size { return none }
  Record { setup, seed, moves, id }
}

// The position before each move, and then the one after the last.
pub fn Record.positions(self) -> List<Game> {
  claim result.size == @moves.size + 1
  claim every count, game in result { game == @position(count) }

  replay(@setup, @moves)
}

pub proof fn starts_as_set_up(record: Record) {
  claim record.position(0) == Game(record.setup.hall.width, record.setup.red_coins)

  // Without these, the search has taken minutes.
  unfold record.position(0)
  unfold played(record.setup, record.moves[..0])
}

// Every move in a record was allowed, and led to the next position.
pub proof fn follows_the_rules(record: Record, at: Int) {
  require 0 <= at < record.moves.size
  claim record.position(at).allows(record.moves[at])
  claim record.position(at + 1) == record.position(at).after(record.moves[at])
}

// All that the proofs about lots need to know of a move. They're much slower with the whole rules.
pub proof fn moves_lot_along(record: Record, at: Int) {
  require 0 <= at < record.moves.size

  spec game = record.position(at)
  spec next = record.position(at + 1)
  claim match record.moves[at] {
    :buy => game.stage is :offered(_) and next.stage == :placing and next.board == game.board
    :wait => game.stage is :offered(price) and price > 0 and next.is_offer_of(game, price - 1)
    :place(_) => game.stage == :placing
      and (next.stage == :won or next.stage == :offered(total_coins))
      and next.board.taken_count() == game.board.taken_count() + 1
  }

  follows_the_rules(record, at)
}

pub proof fn each_lot_takes_a_stall(record: Record, at: Int) {
  require 0 <= at <= record.moves.size
  decreases at
  claim record.position(at).board.taken_count() == record.lots_done(at)
  claim at > 0 or record.position(at).stage == :offered(total_coins)

  if at > 0 {
    each_lot_takes_a_stall(record, at - 1)
    moves_lot_along(record, at - 1)
  }
}

pub fn Record.latest(self) -> Game {
  claim result == @position(@moves.size)

  @positions()[@moves.size]
}

pub fn Record.with_move(self, move: Move) -> Record {
  claim result.setup == @setup and result.seed == @seed and result.moves == @moves + [move]
  claim result.goes_on_from(self) and result.is_opened == @is_opened

  Record { ..self, moves: @moves + [move] }
}

pub fn Record.rewound(self, move_count: Size) -> Record {
  require move_count <= @moves.size
  claim result.setup == @setup and result.seed == @seed and result.moves == @moves[..move_count]
  claim result.position(result.moves.size) == @position(move_count)

  Record { ..self, moves: @moves[..move_count] }
}

// Whether the page has to keep the price book to itself.
pub fn Record.is_book_closed(self) -> Bool {
  claim result
    == (@setup.is_closed and not @is_opened and @position(@moves.size).board.winner() is none)

  @setup.is_closed and not @is_opened and @latest().stage != :won
}

pub fn Record.opened(self) -> Record {
  claim result.is_same_game(self) and result.moves == @moves and result.is_open_for_good()

  Record { ..self, is_opened: @setup.is_closed }
}

pub spec fn Record.is_open_for_good(self) -> Bool { @is_opened or not @setup.is_closed }

// Where Take back or Replay leads. After a closed game, that's practice, with the book open.
pub fn Record.taken_back(self, move_count: Size) -> Record? {
  require move_count <= @moves.size
  claim (result is none) == @is_book_closed()
  claim if result is some(earlier) {
    earlier.is_same_game(self)
      and earlier.moves == @moves[..move_count]
      and earlier.is_open_for_good()
  }

  if @is_book_closed() { return none }
  @rewound(move_count).opened()
}

pub fn Record.is_same_game(self, other: Record) -> Bool {
  (@setup, @seed, @id) == (other.setup, other.seed, other.id)
}

// Whether this is the earlier game, in which nothing has happened since but more moves.
pub fn Record.goes_on_from(self, earlier: Record) -> Bool {
  @is_same_game(earlier) and @is_opened == earlier.is_opened and @moves.starts_with(earlier.moves)
}

// Whether this is the same game as the earlier one, and at most the price has fallen since.
pub fn Record.has_only_waits_since(self, earlier: Record) -> Bool {
  @is_same_game(earlier)
    and @moves.starts_with(earlier.moves)
    and @moves[earlier.moves.size..].all(move => move == :wait)
}

spec fn Record.is_persons_choice(self, at: Int) -> Bool {
  require 0 <= at <= @moves.size

  game = @position(at)
  (game.turn == :red or @setup.rival is none)
    and (game.stage == :placing or (game.allows(:buy) and game.allows(:wait)))
}

// How many moves came before the last one that a person had a say in.
pub fn Record.last_choice(self) -> Size? {
  // Take back always stops at a person's choice, and never throws away a second one.
  claim if result is some(at) { at < @moves.size and @is_persons_choice(at) }
  claim every at in 0..@moves.size {
    if @is_persons_choice(at) { result is some(last) and at <= last }
  }

  @positions()[..@moves.size]
    .find_last_where(game => @setup.is_person(game.turn) and game.forced_move() is none)
}

test "a record that breaks the rules can't be read" {
  fair = json.encode(Record { moves: [:wait, :wait] })
  expect json.decode<Record>(fair).latest().stage == :offered(22)
  expect json.try_decode<Record>(fair.replace("wait", "buy")) is none
}

test "a game that the first release saved still reads the same" {
  setup = `"setup":{"hall":"large","red_coins":24,"rival":"morag"},"seed":7`
  record = json.decode<Record>(`{` + setup + `,"moves":["buy",{"place":15},"wait"]}`)
  game = record.latest()
  expect record.setup.rival == :morag and game.board.owner(15) == :red
  expect (game.red_coins, game.turn, game.stage) == (0, :red, :offered(23))
}
