// A game is kept as how it began and the moves since, from which every position is replayed.
import json { Json }
import ./board { Side, Width }
import ./game { Coins, Game, Move, total_coins }
import ./rival { Rival }

// `red_need` is the book's answer for the empty market, to show before the book is worked out.
pub table Hall | title: Str | width: Width | red_need: Coins {
  small        | "3 × 3"    | 3            | 13
  large        | "4 × 4"    | 4            | 12
}

// The computer plays Blue, unless `rival` is none.
pub data Setup { hall: Hall = :large, red_coins: Coins = total_coins / 2, rival: Rival? }

pub fn Setup.is_person(self, side: Side) -> Bool { side == :red or @rival is none }

pub fn Setup.is_you(self, side: Side) -> Bool { side == :red and @rival is not none }

pub fn Setup.name(self, side: Side) -> Text {
  if @is_you(side) { "You" } else { @rival?.title else side.title }
}

// A side's name for the middle of a sentence.
pub fn Setup.whom(self, side: Side) -> Text {
  if @is_you(side) { "you" } else { @name(side) }
}

// `seed` decides the computer's whims.
pub data Record { setup: Setup = Setup { rival: :pip }, seed: u16 = 0, moves: List<Move> = [] }
  where replay(setup, moves).size == moves.size + 1

pub Hall is Json
pub Setup is Json
pub Record is Json

// Stops at the first move that the rules don't allow.
fn replay(setup: Setup, moves: [Move]) -> List<Game> {
  var game = Game(setup.hall.width, setup.red_coins), positions: List<Game> = [game]
  for move in moves {
    if not game.allows(move) { break }
    game = game.after(move)
    positions.push(game)
  }

  positions
}

// The position before each move, and then the one after the last.
pub fn Record.positions(self) -> List<Game> { replay(@setup, @moves) }

pub fn Record.latest(self) -> Game { @positions()[@moves.size] }

pub fn Record.with_move(self, move: Move) -> Record { Record { ..self, moves: @moves + [move] } }

pub fn Record.rewound(self, move_count: Size) -> Record {
  Record { ..self, moves: @moves[..move_count] }
}

// How many moves came before the last one that a person had a say in.
pub fn Record.last_choice(self) -> Size? {
  @positions()[..@moves.size]
    .find_last_where(game => @setup.is_person(game.turn) and game.forced_move() is none)
}

test "a record that breaks the rules can't be read" {
  fair = json.encode(Record { moves: [:wait, :wait] })
  expect json.decode<Record>(fair).latest().stage == :offered(22)
  expect json.try_decode<Record>(fair.replace("wait", "buy")) is none
}
