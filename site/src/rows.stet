// What an unbroken row is, in rows and columns. This is never run. It's the standard that
// board.stet's shifts and masks are proved against.
import ./board { Side, Stall, Stalls, Width }

pub spec fn has_stall(stalls: Stalls, stall: Stall) -> Bool { (stalls >> stall) & 1 == 1 }

pub spec fn steps_from_boats(width: Width, side: Side, stall: Stall) -> Int {
  if side == :red { stall / width } else { stall % width }
}

pub spec fn are_touching(width: Width, a: Stall, b: Stall) -> Bool {
  step = (a / width - b / width, a % width - b % width)
  step is (0, 1) | (0, -1) | (1, 0) | (-1, 0) | (1, 1) | (-1, -1)
}

// A path starts at a side's boats, keeps to these stalls, and has no gap.
pub spec fn is_path(width: Width, side: Side, stalls: Stalls, path: [Stall]) -> Bool {
  path.size > 0
    and steps_from_boats(width, side, path[0]) == 0
    and (every stall in path { has_stall(stalls, stall) })
    and every at in 1..path.size { are_touching(width, path[at - 1], path[at]) }
}

// A row is a path that ends at the street.
pub spec fn is_row(width: Width, side: Side, stalls: Stalls, row: [Stall]) -> Bool {
  is_path(width, side, stalls, row)
    and steps_from_boats(width, side, row[row.size - 1]) == width - 1
}

pub spec fn has_row(width: Width, side: Side, stalls: Stalls) -> Bool {
  any row: List<Stall> { is_row(width, side, stalls, row) }
}
