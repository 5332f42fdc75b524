fn set_of(stalls: [Stall]) -> Stalls {
  var set: Stalls = 0
  for stall in stalls { set |= only(stall) }
  set
}

fn are_touching(width: Width, a: Int, b: Int) -> Bool {
  step = (a / width - b / width, a % width - b % width)
  step is (0, 1) | (0, -1) | (1, 0) | (-1, 0) | (1, 1) | (-1, -1)
}

fn steps_from_boats(width: Width, side: Side, stall: Int) -> Int {
  if side == :red { stall / width } else { stall % width }
}

// Walks from stall to stall, with no shifts or masks.
fn is_linked_plainly(width: Width, side: Side, stalls: Stalls) -> Bool {
  owned = List.filled_by(width * width, i => i).filter(stall => stalls & only(stall) != 0)
  var found = owned.filter(stall => steps_from_boats(width, side, stall) == 0), at = 0
  while at < found.size {
    for other in owned {
      if are_touching(width, found[at], other) and not found.has(other) { found.push(other) }
    }

    at += 1
  }

  found.any(stall => steps_from_boats(width, side, stall) == width - 1)
}

test "a row wins only if it runs from its owner's boats to its owner's street" {
  expect Board { width: 3, red: set_of([1, 4, 7]) }.winner() == :red
  expect Board { width: 3, blue: set_of([1, 4, 7]) }.winner() is none
  expect Board { width: 3, blue: set_of([3, 4, 5]) }.winner() == :blue
  expect Board { width: 3, red: set_of([0, 4, 8]) }.winner() == :red
  expect Board { width: 3, red: set_of([2, 4, 6]) }.winner() is none
}

test "every set of stalls is linked just when a plain walk finds a row" {
  set_time_limit(120s)
  width: Width = each(2, 3, 4)
  side = each(Side.red, Side.blue)
  for set in 0..1 << (width * width) {
    expect is_linked(width, side, u16(set)) == is_linked_plainly(width, side, u16(set))
  }
}

test "every full market has just one winner, whose row is unbroken" {
  set_time_limit(120s)
  width: Width = each(2, 3, 4)
  all = (1 << (width * width)) - 1
  for set in 0..=all {
    board = Board { width, red: u16(set), blue: u16(all) & ~u16(set) }
    expect is_linked(width, :red, board.red) != is_linked(width, :blue, board.blue)

    side = board.winner() else panic("a full market has a winner")
    row = board.winning_row()
    expect row.all(stall => board.owner(stall) == side)
    expect steps_from_boats(width, side, row[0]) == 0
    expect steps_from_boats(width, side, row[row.size - 1]) == width - 1
    for i in 1..row.size { expect are_touching(width, row[i - 1], row[i]) }
  }
}

expect Board { width: 3, red: set_of([0, 1, 4, 5, 7]) }.winning_row() == [1, 4, 7]
expect Board { width: 3, red: set_of([1, 4]) }.winning_row() == []
expect Board { width: 2, red: set_of([0]), blue: set_of([2]) }.free_stalls() == [1, 3]
