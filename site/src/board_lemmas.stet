// These lemmas show that spreading out from the boats finds every row, and nothing else.
part of board

// The stalls that `is_linked` has reached after this many steps.
spec fn spread(width: Width, side: Side, stalls: Stalls, steps: Int) -> Stalls {
  claim result & stalls == result

  if steps <= 0 { return stalls & line(width, side, 0) }
  stalls & with_neighbors(width, spread(width, side, stalls, steps - 1))
}

proof fn lines_are_right(width: Width, side: Side, steps: Int, stall: Stall) {
  require 0 <= steps < width, rows.has_stall(whole_market(width), stall)
  claim rows.has_stall(line(width, side, steps), stall)
    == (rows.steps_from_boats(width, side, stall) == steps)
}

proof fn neighbors_are_right(width: Width, stalls: Stalls, stall: Stall) {
  require stalls <= whole_market(width), rows.has_stall(whole_market(width), stall)
  claim rows.has_stall(with_neighbors(width, stalls), stall) == any other in 0..16 {
    rows.has_stall(stalls, other) and (other == stall or rows.are_touching(width, other, stall))
  }
}

proof fn spread_settles(width: Width, side: Side, stalls: Stalls) {
  require stalls <= whole_market(width)
  claim spread(width, side, stalls, width * width + 1) == spread(width, side, stalls, width * width)
}

proof fn linked_spread(width: Width, side: Side, stalls: Stalls) {
  claim is_linked(width, side, stalls)
    == (spread(width, side, stalls, width * width) & line(width, side, width - 1) != 0)
}

spec fn has_path_to(width: Width, side: Side, stalls: Stalls, steps: Int, end: Stall) -> Bool {
  any path: List<Stall> {
    rows.is_path(width, side, stalls, path)
      and path.size <= steps + 1
      and path[path.size - 1] == end
  }
}

proof fn reached_has_path(width: Width, side: Side, stalls: Stalls, steps: Int, end: Stall) {
  require stalls <= whole_market(width), 0 <= steps <= 16
  require rows.has_stall(spread(width, side, stalls, steps), end)
  decreases steps
  claim has_path_to(width, side, stalls, steps, end)

  prove rows.has_stall(stalls, end) and rows.has_stall(whole_market(width), end)

  if steps == 0 {
    lines_are_right(width, side, 0, end)
    prove rows.is_path(width, side, stalls, [end])
    return
  }

  earlier = spread(width, side, stalls, steps - 1)
  neighbors_are_right(width, earlier, end)
  prove every other in 0..16 {
    if rows.has_stall(earlier, other) and (other == end or rows.are_touching(width, other, end)) {
      has_path_to(width, side, stalls, steps, end)
    }
  } by {
    reached_has_path(width, side, stalls, steps - 1, other)
    if other != end { path_grows(width, side, stalls, steps, other, end) }
  }
}

proof fn path_grows(width: Width, side: Side, stalls: Stalls, steps: Int, end: Stall, next: Stall) {
  require 0 < steps <= 16, has_path_to(width, side, stalls, steps - 1, end)
  require rows.has_stall(stalls, next), rows.are_touching(width, end, next)
  claim has_path_to(width, side, stalls, steps, next)

  prove every path: List<Stall> {
    if rows.is_path(width, side, stalls, path)
        and path.size <= steps
        and path[path.size - 1] == end {
      has_path_to(width, side, stalls, steps, next)
    }
  } by {
    prove rows.is_path(width, side, stalls, path + [next])
  }
}

proof fn path_is_reached(width: Width, side: Side, stalls: Stalls, path: [Stall], at: Int) {
  require stalls <= whole_market(width),
    rows.is_path(width, side, stalls, path),
    0 <= at < path.size
  decreases at
  claim rows.has_stall(spread(width, side, stalls, width * width), path[at])

  if at == 0 {
    lines_are_right(width, side, 0, path[0])
  } else {
    path_is_reached(width, side, stalls, path, at - 1)
    spread_settles(width, side, stalls)
    neighbors_are_right(width, spread(width, side, stalls, width * width), path[at])
  }
}

proof fn links_are_rows(width: Width, side: Side, stalls: Stalls) {
  require stalls <= whole_market(width)
  claim is_linked(width, side, stalls) == rows.has_row(width, side, stalls)

  linked_spread(width, side, stalls)
  ends = spread(width, side, stalls, width * width) & line(width, side, width - 1)
  if ends != 0 {
    end = ends.trailing_zeros()
    reached_has_path(width, side, stalls, width * width, end)
    lines_are_right(width, side, width - 1, end)
  } else {
    prove every row: List<Stall> { not rows.is_row(width, side, stalls, row) } by {
      path_is_reached(width, side, stalls, row, row.size - 1)
      lines_are_right(width, side, width - 1, row[row.size - 1])
    }
  }
}

proof fn rows_never_cross(board: Board) {
  claim not (rows.has_row(board.width, :red, board.red)
    and rows.has_row(board.width, :blue, board.blue))

  // Blue's row would still be there if Blue had all the stalls that Red hasn't.
  rest = whole_market(board.width) & ~board.red
  more_stalls_keep_row(board.width, :blue, board.blue, rest)
  links_are_rows(board.width, :red, board.red)
  links_are_rows(board.width, :blue, rest)
  one_side_is_linked(board.width, board.red)
}

pub spec fn Board.without_stall(self, stall: Stall) -> Board {
  Board { ..self, red: @red & ~only(stall), blue: @blue & ~only(stall) }
}

pub proof fn clearing_makes_no_row(board: Board, stall: Stall) {
  require board.winner() is none

  spec cleared = board.without_stall(stall)
  claim cleared.winner() is none

  winner_has_row(board)
  winner_has_row(cleared)
  more_stalls_keep_row(board.width, :red, cleared.red, board.red)
  more_stalls_keep_row(board.width, :blue, cleared.blue, board.blue)  // Likewise for Blue.
}

proof fn more_stalls_keep_row(width: Width, side: Side, fewer: Stalls, more: Stalls) {
  require fewer & ~more == 0
  claim if rows.has_row(width, side, fewer) { rows.has_row(width, side, more) }

  prove every stall: Stall {
    if rows.has_stall(fewer, stall) { rows.has_stall(more, stall) }
  }
}

// However a market is filled, it has just one winner.
proof fn one_side_is_linked(width: Width, red: Stalls) {
  require red <= whole_market(width)

  spec blue = whole_market(width) & ~red
  claim is_linked(width, :red, red) != is_linked(width, :blue, blue)

  unrolls(width, :red, red)
  unrolls(width, :blue, blue)
  prove is_linked_unrolled(width, :red, red) != is_linked_unrolled(width, :blue, blue) by bits
}

proof fn unrolls(width: Width, side: Side, stalls: Stalls) {
  claim is_linked(width, side, stalls) == is_linked_unrolled(width, side, stalls)

  linked_spread(width, side, stalls)
  unfold spread(width, side, stalls, 16) 17
  cases width
}

// A proof by bits can't follow a loop as long as `is_linked` has, so this writes it out.
spec fn is_linked_unrolled(width: Width, side: Side, stalls: Stalls) -> Bool {
  four = four_steps(width, stalls, stalls & line(width, side, 0))
  eight = four_steps(width, stalls, four)
  reached = match width {
    2 => four
    3 => one_step(width, stalls, eight)
    else => four_steps(width, stalls, four_steps(width, stalls, eight))
  }

  reached & line(width, side, width - 1) != 0
}

spec fn four_steps(width: Width, stalls: Stalls, reached: Stalls) -> Stalls {
  two = one_step(width, stalls, one_step(width, stalls, reached))
  one_step(width, stalls, one_step(width, stalls, two))
}

spec fn one_step(width: Width, stalls: Stalls, reached: Stalls) -> Stalls {
  stalls & with_neighbors(width, reached)
}
