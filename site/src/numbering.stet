// Numbers the boards of one width without gaps. A board's number has a digit in base three for each
// stall: 0 if it's free, 1 if it's Red's and 2 if it's Blue's.
import ./board { Board, Stalls, Width, whole_market }

pub fn board_count(width: Width) -> Int { 3.pow(width * width) }

pub fn number_of(board: Board) -> Int {
  claim result == number(board)

  read_in_base_three(board.red) + 2 * read_in_base_three(board.blue)
}

pub fn read_in_base_three(bits: Stalls) -> Int {
  claim result == in_base_three(bits)

  if bits == 0 { 0 } else { Int(bits % 2) + 3 * read_in_base_three(bits / 2) }
}

pub spec fn number(board: Board) -> Int { in_base_three(board.red) + 2 * in_base_three(board.blue) }

pub spec fn in_base_three(bits: Stalls) -> Int {
  claim result >= 0

  if bits == 0 { 0 } else { Int(bits % 2) + 3 * in_base_three(bits / 2) }
}

pub proof fn number_is_in_range(board: Board) {
  claim number(board) < board_count(board.width)

  has_few_digits(board, board.width * board.width)
}

proof fn has_few_digits(board: Board, digits: Int) {
  require 0 <= digits <= 16, board.red < 1 << digits, board.blue < 1 << digits
  decreases digits
  claim number(board) < 3.pow(digits)

  if digits > 0 {
    splits_off_first_stall(board)
    has_few_digits(without_first_stall(board), digits - 1)
  }
}

pub proof fn numbers_are_unique(a: Board, b: Board) {
  require a.width == b.width, number(a) == number(b)
  decreases Int(a.red) + a.blue + b.red + b.blue
  claim a == b

  if Int(a.red) + a.blue + b.red + b.blue > 0 {
    splits_off_first_stall(a)
    splits_off_first_stall(b)
    numbers_are_unique(without_first_stall(a), without_first_stall(b))
  }
}

spec fn without_first_stall(board: Board) -> Board {
  Board { ..board, red: board.red / 2, blue: board.blue / 2 }
}

proof fn splits_off_first_stall(board: Board) {
  claim board.red % 2 == 0 or board.blue % 2 == 0
  claim number(board)
    == board.red % 2 + 2 * (board.blue % 2) + 3 * number(without_first_stall(board))
}

expect number_of(Board { width: 2, red: 0b0001, blue: 0b0100 }) == 1 + 2 * 9
expect number_of(Board { width: 4, blue: 0xffff }) == board_count(4) - 1
