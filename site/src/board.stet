// The market is a rhombus of six-sided stalls, as in the game of Hex. A stall's number is
// `row * width + column`. Red's boats lie along row 0 and Blue's along column 0, and each side's
// street is on the edge opposite.
import json { Json }
import ./rows

part board_lemmas

// Without this, the solver would test Board's `where` at each of its millions of placements.
must only panic explicitly

pub table Side | title: Str {
  red          | "Red"
  blue         | "Blue"
}

pub Side is Json

pub fn Side.rival(self) -> Side {
  if self == :red { :blue } else { :red }
}

pub type Width = Int where 2 <= it <= 4
pub type Stall = Int where 0 <= it < 16

// A set of stalls has one bit for each.
pub type Stalls = u16

pub fn only(stall: Stall) -> Stalls { u16(1) << stall }

pub table whole_market(width: Width) -> Stalls {
  2    => 0b11_11
  3    => 0b111_111_111
  else => 0b1111_1111_1111_1111
}

// No stall has two owners, or lies outside the market.
pub data Board { width: Width, red: Stalls = 0, blue: Stalls = 0 }
  where red & blue == 0 and red <= whole_market(width) and blue <= whole_market(width)

pub fn Board.stall_count(self) -> Int {
  claim 4 <= result <= 16

  @width * @width
}

// A stall is named by its column's letter and its row's number, as in B3.
pub fn Board.name_of(self, stall: Stall) -> Text {
  "{Char("ABCD"[stall % @width])}{stall / @width + 1}"
}

pub fn Board.taken_count(self) -> Int { (@red | @blue).count_ones() }

pub fn Board.stalls_of(self, side: Side) -> Stalls {
  if side == :red { @red } else { @blue }
}

pub fn Board.owner(self, stall: Stall) -> Side? {
  if @red & only(stall) != 0 { return :red }
  if @blue & only(stall) != 0 { return :blue }
  none
}

pub fn Board.is_free(self, stall: Stall) -> Bool {
  stall < @stall_count() and (@red | @blue) & only(stall) == 0
}

pub fn Board.free_stalls(self) -> List<Stall> {
  claim every stall: Stall { result.has(stall) == @is_free(stall) }

  var free = List<Stall>()
  for stall in 0..@stall_count() {
    if @is_free(stall) { free.push(stall) }
  }

  free
}

pub fn Board.with_stall(self, side: Side, stall: Stall) -> Board {
  require @is_free(stall)
  claim result.taken_count() == @taken_count() + 1

  match side {
    :red => Board { ..self, red: @red | only(stall) }
    :blue => Board { ..self, blue: @blue | only(stall) }
  }
}

// Every stall of the market that nobody owns is free, and nothing else is.
pub proof fn stalls_are_owned_or_free(board: Board, stall: Stall) {
  claim (board.owner(stall) == :red) == rows.has_stall(board.red, stall)
  claim (board.owner(stall) == :blue) == rows.has_stall(board.blue, stall)
  claim board.is_free(stall) == (stall < board.width * board.width and board.owner(stall) is none)
}

// Taking a stall gives it to the taker, and changes no other.
pub proof fn takes_one_stall(board: Board, side: Side, stall: Stall, other: Stall) {
  require board.is_free(stall)
  claim board.owner(stall) is none and board.with_stall(side, stall).owner(stall) == side
  claim other == stall or board.with_stall(side, stall).owner(other) == board.owner(other)
}

pub fn Board.winner(self) -> Side? {
  if is_linked(@width, :red, @red) { return :red }
  if is_linked(@width, :blue, @blue) { return :blue }
  none
}

// A side has won just when it has an unbroken row.
pub proof fn winner_has_row(board: Board) {
  claim (board.winner() == :red) == rows.has_row(board.width, :red, board.red)
  claim (board.winner() == :blue) == rows.has_row(board.width, :blue, board.blue)

  links_are_rows(board.width, :red, board.red)

  // `winner` asks about Red first, which can't hide a row of Blue's.
  links_are_rows(board.width, :blue, board.blue)
  rows_never_cross(board)
}

// There are no draws.
pub proof fn full_market_has_winner(board: Board) {
  claim board.winner() is not none or any stall: Stall { board.is_free(stall) }

  free = whole_market(board.width) & ~(board.red | board.blue)
  if free == 0 {
    one_side_is_linked(board.width, board.red)
  } else {
    prove board.is_free(free.trailing_zeros())
  }
}

// Whether these stalls hold an unbroken row from a side's boats to its street.
pub fn is_linked(width: Width, side: Side, stalls: Stalls) -> Bool {
  claim never panics

  var reached = stalls & line(width, side, 0)
  for _ in 0..width * width { reached = stalls & with_neighbors(width, reached) }
  reached & line(width, side, width - 1) != 0
}

// The stalls that are this many steps from a side's boats.
fn line(width: Width, side: Side, steps: Int) -> Stalls {
  require 0 <= steps < width

  match side {
    :red => (only(width) - 1) <<% (steps * width)
    :blue => first_column(width) <<% steps
  }
}

table first_column(width: Width) -> Stalls {
  2    => 0b01_01
  3    => 0b001_001_001
  else => 0b0001_0001_0001_0001
}

// A stall touches those beside it in its row and its column, and two more on one diagonal.
fn with_neighbors(width: Width, stalls: Stalls) -> Stalls {
  next_column = (stalls & ~line(width, :blue, width - 1)) <<% 1
  previous_column = (stalls & ~line(width, :blue, 0)) >> 1
  next_row = (stalls | next_column) <<% width
  previous_row = (stalls | previous_column) >> width
  stalls | next_column | previous_column | next_row | previous_row
}

// The winner's row in order from the boats to the street, without any stall that it doesn't need.
// It's empty if nobody has won.
pub fn Board.winning_row(self) -> List<Stall> {
  side = @winner() else return []
  var needed = @stalls_of(side)
  for stall in 0..@stall_count() {
    if is_linked(@width, side, needed & ~only(stall)) { needed &= ~only(stall) }
  }

  var row = List<Stall>(), next = needed & line(@width, side, 0)
  while next != 0 {
    row.push(next.trailing_zeros())
    needed &= ~next
    next = needed & with_neighbors(@width, next)
  }

  row
}
