// The corners of boxes, and what they add to any cell's square.
//
// Each corner adds a density, which may be negative, to every point that's past it in both x and y.
// Four of them make a box. So a large box costs no more than a small one, and boxes that share a
// corner share its cost.
//
// The corners are summed up in advance on a grid of marks. With n corners and √n by √n marks, a sum
// then takes a look at that grid, and at the 4√n corners or fewer that lie just past a mark.
import ./cell { Cell, deepest_level }

// A line between two columns of points, or two rows.
pub type Edge = Int where 0 <= it <= 1 << deepest_level

pub data Corner { x: u32, y: u32, density: Int }

// What the corner adds to the points that are before both x and y.
pub fn Corner.sum_before(self, x: Edge, y: Edge) -> i128 {
  area = max(x - @x, 0) * max(y - @y, 0)
  i128(@density) * area
}

// The sums of d, d·x, d·y and d·x·y over some corners, where d is a corner's density. The densities
// of either sign add up to less than 2^64, and x·y is at most 2^62, so these fit.
data Moments { d: i128 = 0, dx: i128 = 0, dy: i128 = 0, dxy: i128 = 0 }

fn Corner.moments(self) -> Moments {
  d = i128(@density)
  Moments { d, dx: d * @x, dy: d * @y, dxy: d * @x * @y }
}

fn Moments.plus(self, other: Moments) -> Moments {
  Moments { d: @d + other.d, dx: @dx + other.dx, dy: @dy + other.dy, dxy: @dxy + other.dxy }
}

// This is the corners' `sum_before`, if none of them is past x or y.
fn Moments.sum_before(self, x: Edge, y: Edge) -> i128 { (@d * x - @dx) * y - (@dy * x - @dxy) }

// `passed` counts the corners that are at or before the mark.
data Mark { at: Edge, passed: Size }

// The marks begin at 0, and no corner is past the last. For the y axis, x and y change places.
type Axis { corners: List<Corner>, marks: List<Mark> }

// It has up to about `mark_count` marks.
fn Axis.new(take corners: List<Corner>, mark_count: Int) -> Axis {
  corners.sort_by_int(corner => corner.x)
  spacing = corners.size / mark_count + 1

  var places: List<Edge> = [0]
  for i in spacing..corners.size by spacing {
    places.push(roundest(Int(corners[i - spacing].x), Int(corners[i].x)))
  }

  places.push(1 << deepest_level)
  places.dedup()
  marks = places.map(at => Mark { at, passed: corners.partition_point(corner => corner.x <= at) })
  Axis { corners, marks }
}

// Of the edges after `low` and up to `high`, or else `high`, the one that most cells begin at. A
// sum that ends at a mark has no corners to look at.
fn roundest(low: Edge, high: Edge) -> Edge {
  if low == high { return high }
  high - high % (1 << (63 - (low ^ high).leading_zeros()))
}

// The index of the last mark that's at or before x.
fn Axis.mark_before(self, x: Edge) -> Int { @marks.partition_point(mark => mark.at <= x) - 1 }

// The `sum_before` of the corners that are past a mark, leaving out any whose y is over `max_y`.
fn Axis.sum_past(self, mark: Mark, x: Edge, y: Edge, max_y: Edge) -> i128 {
  var sum: i128 = 0
  for corner in @corners[mark.passed..] {
    if corner.x >= x { break }
    if corner.y <= max_y { sum += corner.sum_before(x, y) }
  }

  sum
}

// `grid[row][column]` has the corners that are at or before both of those marks.
pub type Corners { columns: Axis, rows: Axis, grid: List<List<Moments>> }

// `densities` has each corner's, by its x and y. Each axis gets up to about `mark_count` marks.
pub fn Corners.new(take densities: Map<(u32, u32), Int>, mark_count: Int) -> Corners {
  columns =
    Axis.new((take densities).map(((x, y), density) => Corner { x, y, density }), mark_count)
  rows = Axis.new(
    columns.corners.map(corner => Corner { ..corner, x: corner.y, y: corner.x }),
    mark_count,
  )

  // For each column's mark, this has the corners since the one before, in the rows so far.
  var strips = List.filled(columns.marks.size, Moments {})
  var grid = List<List<Moments>>(), passed = 0
  for mark in rows.marks {
    for turned in rows.corners[passed..mark.passed] {
      corner = Corner { ..turned, x: turned.y, y: turned.x }
      column = columns.marks.partition_point(other => other.at < corner.x)
      strips[column] = strips[column].plus(corner.moments())
    }

    var row = copy strips
    for column in 1..row.size { row[column] = row[column].plus(row[column - 1]) }
    grid.push(row)
    passed = mark.passed
  }

  Corners { columns, rows, grid }
}

pub fn Corners.sum_over(self, square: Cell) -> Int {
  (right, bottom) = (square.x + square.side, square.y + square.side)
  (@sum_before(right, bottom) - @sum_before(right, square.y))
    - (@sum_before(square.x, bottom) - @sum_before(square.x, square.y))
}

// The `sum_over` of each quarter, in the order of the curve. They meet, so this takes 9 looks at
// the grid and not 16.
pub fn Corners.sums_over_quarters(self, square: Cell) -> [Int; 4] {
  top = @halves_above(square, square.y)
  middle = @halves_above(square, square.y + square.side / 2)
  bottom = @halves_above(square, square.y + square.side)
  [middle.0 - top.0, middle.1 - top.1, bottom.0 - middle.0, bottom.1 - middle.1]
}

// What the corners add before y, in the left half of the square's columns and in the right.
fn Corners.halves_above(self, square: Cell, y: Edge) -> (Int, Int) {
  middle = @sum_before(square.x + square.side / 2, y)
  (middle - @sum_before(square.x, y), @sum_before(square.x + square.side, y) - middle)
}

// What the corners add to the points that are before both x and y.
fn Corners.sum_before(self, x: Edge, y: Edge) -> Int {
  (column, row) = (@columns.mark_before(x), @rows.mark_before(y))
  (left, top) = (@columns.marks[column], @rows.marks[row])
  Int(
    @grid[row][column].sum_before(x, y)
      + @columns.sum_past(left, x, y, max_y: y)
      + @rows.sum_past(top, y, x, max_y: left.at)
  )
}

test roundest {
  0, 0      => 0
  5, 5      => 5
  4, 7      => 6
  3, 7      => 4
  100, 1000 => 512
}
