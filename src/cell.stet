// The geometry of square cells. Lengths are counted in cells of the finest level.

// Two coordinates of this many bits make one position on the curve, which has to fit in an Int.
pub const deepest_level = 31
const widest_side = 1 << deepest_level

pub type Level = Int where 0 <= it <= deepest_level
pub type Coordinate = Int where 0 <= it < widest_side
pub type Side = Int where 1 <= it <= widest_side and it.is_power_of_two()
pub type Quantity = Int where it >= 0

// A square whose corner nearest the origin is at (x, y).
pub data Cell { x: Coordinate, y: Coordinate, side: Side, quantity: Quantity }
  where x + side <= widest_side and y + side <= widest_side

pub spec fn Cell.covers(self, x: Int, y: Int) -> Bool {
  @x <= x < @x + @side and @y <= y < @y + @side
}

// The point is outside the cell, and next to one of its edges or corners.
pub spec fn Cell.borders(self, x: Int, y: Int) -> Bool {
  @x - 1 <= x <= @x + @side and @y - 1 <= y <= @y + @side and not @covers(x, y)
}

pub spec fn is_covered(cells: [Cell], x: Int, y: Int) -> Bool {
  any cell in cells { cell.covers(x, y) }
}

pub spec fn is_in_area(width: Int, x: Int, y: Int) -> Bool { 0 <= x < width and 0 <= y < width }

// The cells leave no gap around the square, in an area of this width.
pub spec fn surround(cells: [Cell], square: Cell, width: Int) -> Bool {
  every x in 0..width {
    every y in 0..width { not square.borders(x, y) or is_covered(cells, x, y) }
  }
}

// Cells touch if they share an edge or a corner.
pub fn Cell.touches(self, other: Cell) -> Bool {
  @x <= other.x + other.side
    and other.x <= @x + @side
    and @y <= other.y + other.side
    and other.y <= @y + @side
}

// The size rule rests on `touches`, so this says what it means in terms of the points in each cell.
pub proof fn touching_is_being_adjacent(a: Cell, b: Cell, in_a: (Int, Int), in_b: (Int, Int)) {
  claim if a.covers(in_a.0, in_a.1) and b.covers(in_b.0, in_b.1) {
    a.touches(b) or (in_a.0 - in_b.0).abs() > 1 or (in_a.1 - in_b.1).abs() > 1
  }

  // This is the point of `a` that's nearest to `b`.
  spec x = max(a.x, min(b.x, a.x + a.side - 1))
  spec y = max(a.y, min(b.y, a.y + a.side - 1))
  claim a.covers(x, y)
  claim if a.touches(b) {
    [-1, 0, 1].any(right => [-1, 0, 1].any(down => b.covers(x + right, y + down)))
  }
}

// Splits the cell in four, in the order of the curve. The first quarters get any remainder.
pub fn Cell.quarters(self) -> [Cell; 4] {
  require @side > 1
  claim are_quarters(result, self)
  claim every part in result { -4 < 4 * part.quantity - @quantity < 4 }

  side = @side / 2
  share = @quantity / 4
  remainder = @quantity % 4
  [
    Cell { x: @x, y: @y, side, quantity: share + Int(remainder > 0) },
    Cell { x: @x + side, y: @y, side, quantity: share + Int(remainder > 1) },
    Cell { x: @x, y: @y + side, side, quantity: share + Int(remainder > 2) },
    Cell { x: @x + side, y: @y + side, side, quantity: share },
  ]
}

// Undoes a split. Returns none unless the parts are the quarters of one square, in order.
pub fn join(parts: [Cell; 4]) -> Cell? {
  claim if result is some(whole) { are_quarters(parts, whole) }
  claim every whole: Cell {
    if are_quarters(parts, whole) { result == whole }
  }

  first = parts[0]
  for i, part in parts {
    is_in_place = part.x == first.x + i % 2 * first.side and part.y == first.y + i / 2 * first.side
    if part.side != first.side or not is_in_place { return none }
  }

  quantity = first.quantity + parts[1].quantity + parts[2].quantity + parts[3].quantity
  Cell { ..first, side: 2 * first.side, quantity }
}

// The parts are the four quarters of the whole, and together they hold what it holds.
pub spec fn are_quarters(parts: [Cell; 4], whole: Cell) -> Bool {
  (every i in 0..4 {
    2 * parts[i].side == whole.side
      and parts[i].x == whole.x + i % 2 * parts[i].side
      and parts[i].y == whole.y + i / 2 * parts[i].side
  })
    and parts[0].quantity + parts[1].quantity + parts[2].quantity + parts[3].quantity
      == whole.quantity
}

test "a split shares out the remainder" {
  parts = Cell { x: 4, y: 8, side: 4, quantity: 7 }.quarters()
  expect parts.map(part => (part.x, part.y, part.quantity))
    == [(4, 8, 2), (6, 8, 2), (4, 10, 2), (6, 10, 1)]
}

test "cells touch at an edge or a corner, but not across a gap" {
  cell = Cell { x: 2, y: 2, side: 2, quantity: 0 }
  expect cell.touches(Cell { x: 4, y: 3, side: 1, quantity: 0 })
  expect cell.touches(Cell { x: 4, y: 4, side: 4, quantity: 0 })
  expect not cell.touches(Cell { x: 5, y: 3, side: 1, quantity: 0 })
  expect not cell.touches(Cell { x: 2, y: 0, side: 1, quantity: 0 })
}
