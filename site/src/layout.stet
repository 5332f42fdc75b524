// Where the stalls are in the picture, whose origin is the middle of the market.
import ./board { Stall, Width }

pub data Point { x: F64, y: F64 }

pub fn Point.text(self) -> Text { "{@x.to_fixed(1)},{@y.to_fixed(1)}" }

// A stall is drawn this far from its neighbors, before it's scaled to suit the market's width.
const step = Point { x: 90.0, y: 52.0 }

pub fn stall_scale(width: Width) -> F64 { 4.0 / F64(width) }

// Row 0 is the lower left edge, by Red's boats, and column 0 is the lower right, by Blue's.
pub fn stall_center(width: Width, stall: Stall) -> Point {
  (row, column) = (stall / width, stall % width)
  Point {
    x: F64(row - column) * step.x * stall_scale(width),
    y: F64(width - 1 - row - column) * step.y * stall_scale(width),
  }
}

expect stall_center(4, 0).text() == "0.0,156.0"
expect stall_center(4, 3).text() == "-270.0,0.0"
expect stall_center(3, 4).text() == "0.0,0.0"
