// A game is kept as how it began and the moves since, from which every position is replayed.
import json { Json }
import ./board { Width }
import ./game { Coins, Game, Move, total_coins }

pub table Hall | title: Str | width: Width {
  small        | "3 × 3"    | 3
  large        | "4 × 4"    | 4
}

pub data Setup { hall: Hall = :large, red_coins: Coins = total_coins / 2 }

pub data Record { setup: Setup = Setup {}, moves: List<Move> = [] }
  where replay(setup, moves).size == moves.size + 1

pub Hall is Json
pub Setup is Json
pub Record is Json

// Stops at the first move that the rules don't allow.
fn replay(setup: Setup, moves: [Move]) -> List<Game> {
  var game = Game(setup.hall.width, setup.red_coins), positions: List<Game> = [game]
  for move in moves {
    if not game.allows(move) { break }
    game = game.after(move)
    positions.push(game)
  }

  positions
}

// The position before each move, and then the one after the last.
pub fn Record.positions(self) -> List<Game> { replay(@setup, @moves) }

pub fn Record.latest(self) -> Game { @positions()[@moves.size] }

pub fn Record.with_move(self, move: Move) -> Record { Record { ..self, moves: @moves + [move] } }

test "a record that breaks the rules can't be read" {
  fair = json.encode(Record { moves: [:wait, :wait] })
  expect json.decode<Record>(fair).latest().stage == :offered(22)
  expect json.try_decode<Record>(fair.replace("wait", "buy")) is none
}
