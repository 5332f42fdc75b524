// A mistake is a move that turned a forced win into one for the rival. The review has no other
// kind.
import ./best_play { best_play_winner, is_winning_move }
import ./book { Book }
import ./game { Game, Move }
import ./record { Record, each_lot_takes_a_stall, follows_the_rules }

// `move_count` is how many moves came before this one.
pub type Mistake { pub readonly game: Game, pub readonly move: Move, pub readonly move_count: Size }
  claim @game.allows(@move) and not is_winning_move(@game, @move)
  // A purchase is a mistake only if waiting would have won, and a wait only if buying would have.
  claim if @move == :buy { is_winning_move(@game, :wait) }
  claim if @move == :wait { is_winning_move(@game, :buy) }
  // Nobody is blamed for a bid that the rules forced on them, or for a game that was already lost.
  claim @game.forced_move() is none and best_play_winner(@game) == @game.turn

pub fn judge(book: Book, game: Game, move: Move, move_count: Size) -> Mistake? {
  require game.allows(move)
  claim (result is not none)
    == (best_play_winner(game) == game.turn and not is_winning_move(game, move))
  claim if result is some(mistake) {
    mistake.game == game and mistake.move == move and mistake.move_count == move_count
  }

  if book.spare_coins(game, game.turn) < 0 or book.wins_with(game, move) { return none }
  Mistake { game, move, move_count }
}

// Whether the game's move at this index gave up a forced win.
pub spec fn was_mistake(record: Record, at: Int) -> Bool {
  require 0 <= at < record.moves.size

  game = record.position(at)
  best_play_winner(game) == game.turn and not is_winning_move(game, record.moves[at])
}

// A forced win changes hands at each mistake, and nowhere else. So a loser who made none never had
// one.
pub proof fn only_mistakes_turn_the_game(record: Record, at: Int) {
  require 0 <= at < record.moves.size
  claim was_mistake(record, at)
    == (best_play_winner(record.position(at + 1)) != best_play_winner(record.position(at)))

  // The move was allowed, so it can't have turned a lost game into a won one.
  follows_the_rules(record, at)
}

// Whether these were made in this game, just where they say, and are in order with no repeats.
pub spec fn were_made(mistakes: [Mistake], record: Record) -> Bool {
  are_in_order(mistakes) and every mistake in mistakes {
    at = mistake.move_count
    at < record.moves.size
      and was_mistake(record, at)
      and mistake.game == record.position(at)
      and mistake.move == record.moves[at]
  }
}

pub spec fn are_in_order(mistakes: [Mistake]) -> Bool {
  every later in 0..mistakes.size {
    every earlier in 0..later { mistakes[earlier].move_count < mistakes[later].move_count }
  }
}

pub spec fn has_move(mistakes: [Mistake], at: Int) -> Bool {
  any mistake in mistakes { mistake.move_count == at }
}

pub fn mistakes_of(book: Book, record: Record) -> List<Mistake> {
  claim were_made(result, record)
  claim every at in 0..record.moves.size {
    if was_mistake(record, at) { has_move(result, at) }
  }

  positions = record.positions()
  var found = List<Mistake>()
  for index, move in record.moves {
    invariant were_made(found, record) and every earlier in found { earlier.move_count < index }

    if judge(book, positions[index], move, index) is some(mistake) { found.push(mistake) }
  }

  found
}

pub fn Mistake.lot_number(self) -> Int { @game.board.taken_count() + 1 }

pub fn in_lot(mistakes: [Mistake], number: Int) -> List<Mistake> {
  claim if are_in_order(mistakes) { are_in_order(result) }
  claim every mistake in result { mistakes.has(mistake) and mistake.lot_number() == number }
  claim every mistake in mistakes {
    if mistake.lot_number() == number { result.has(mistake) }
  }

  mistakes.filter(mistake => mistake.lot_number() == number)
}

// Whether these are all the mistakes that were made while this lot was being sold and placed, and
// no others. It counts the lots by the game's moves, and so shares nothing with `lot_number`.
pub spec fn are_mistakes_of_lot(mistakes: [Mistake], record: Record, number: Int) -> Bool {
  opaque
  were_made(mistakes, record) and every at in 0..record.moves.size {
    has_move(mistakes, at) == (was_mistake(record, at) and record.lots_done(at) + 1 == number)
  }
}

pub proof fn are_filed_rightly(record: Record, all: [Mistake], own: [Mistake], number: Int) {
  require were_made(all, record), own == in_lot(all, number)
  require every at in 0..record.moves.size {
    if was_mistake(record, at) { has_move(all, at) }
  }

  claim are_mistakes_of_lot(own, record, number)

  prove every mistake in all {
    mistake.lot_number() == record.lots_done(mistake.move_count) + 1
  } by {
    each_lot_takes_a_stall(record, mistake.move_count)
  }
}
