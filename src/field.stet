// A field that's a sum of boxes, and its sum over any cell's square.
//
// A box of 1 by 1 is kept as a point, and any other as its four corners. Each corner adds a
// density, which may be negative, to every point that's past it in both x and y. So a large box
// costs no more than a small one, and boxes that share a corner share its cost.
//
// The corners are summed up in advance on a grid of up to about √n by √n marks, where n counts the
// corners and the points. A sum then takes a look at that grid, and at the 4√n corners or fewer
// that lie just past a mark. Points are far quicker, since none of them has to be looked at by
// itself.
import ./cell { Cell, Quantity, are_quarters, deepest_level, join }
import ./curve { Position }
import ./points { Points }

// A line between two columns of points, or two rows.
pub type Edge = Int where 0 <= it <= 1 << deepest_level

// It has `density` at each point from `left` up to `right`, and from `top` up to `bottom`.
pub data Box { left: Edge, top: Edge, right: Edge, bottom: Edge, density: Quantity }
  where left < right and top < bottom

// The boxes that have been added so far.
pub type Boxes {
  corners: Map<(u32, u32), Int> = Map(),
  points: Map<Position, Quantity> = Map(),
  pub readonly total: Quantity = 0,
}

pub fn Boxes.new() -> Boxes { Boxes {} }

// Returns false, and adds nothing, if the total wouldn't fit in a Quantity.
pub fn Boxes.add(edit self, box: Box) -> Bool {
  spec added = box.density * (box.right - box.left) * (box.bottom - box.top)
  claim result == (old @total + added <= Int.max_value())
  claim if result { @total == old @total + added } else { identical(self, old self) }

  area = (box.right - box.left) * (box.bottom - box.top)
  total = i128(box.density) * area + @total
  if total > Int.max_value() { return false }

  @total = Int(total)
  if area == 1 {
    @points.get_or_insert(curve.position(box.left, box.top), 0) += box.density
  } else {
    for corner in box.corners() {
      @corners.get_or_insert((corner.x, corner.y), 0) += corner.density
    }
  }

  true
}

data Corner { x: u32, y: u32, density: Int }

fn Box.corners(self) -> [Corner; 4] {
  [
    Corner { x: u32(@left), y: u32(@top), density: @density },
    Corner { x: u32(@right), y: u32(@top), density: -@density },
    Corner { x: u32(@left), y: u32(@bottom), density: -@density },
    Corner { x: u32(@right), y: u32(@bottom), density: @density },
  ]
}

// What the corner adds to the points that are before both x and y.
fn Corner.sum_before(self, x: Edge, y: Edge) -> i128 {
  area = max(x - @x, 0) * max(y - @y, 0)
  i128(@density) * area
}

// Together, a box's corners add just what the box has at those points.
pub proof fn corners_make_the_box(box: Box, x: Edge, y: Edge) {
  spec width = max(min(x, box.right) - box.left, 0)
  spec height = max(min(y, box.bottom) - box.top, 0)
  spec corners = box.corners()
  claim corners[0].sum_before(x, y)
      + corners[1].sum_before(x, y)
      + corners[2].sum_before(x, y)
      + corners[3].sum_before(x, y)
    == box.density * width * height
}

// The sums of d, d·x, d·y and d·x·y over some corners, where d is a corner's density. The densities
// of either sign add up to less than 2^64, and x·y is at most 2^62, so these fit.
data Moments { d: i128 = 0, dx: i128 = 0, dy: i128 = 0, dxy: i128 = 0 }

fn Corner.moments(self) -> Moments {
  d = i128(@density)
  Moments { d, dx: d * @x, dy: d * @y, dxy: d * @x * @y }
}

fn Moments.plus(self, other: Moments) -> Moments {
  Moments { d: @d + other.d, dx: @dx + other.dx, dy: @dy + other.dy, dxy: @dxy + other.dxy }
}

// This is the corners' `sum_before`, if none of them is past x or y.
fn Moments.sum_before(self, x: Edge, y: Edge) -> i128 { (@d * x - @dx) * y - (@dy * x - @dxy) }

// `passed` counts the corners that are at or before the mark.
data Mark { at: Edge, passed: Size }

// The marks begin at 0, and no corner is past the last. For the y axis, x and y change places.
type Axis { corners: List<Corner>, marks: List<Mark> }

// It has up to about `mark_count` marks.
fn Axis.new(take corners: List<Corner>, mark_count: Int) -> Axis {
  corners.sort_by_int(corner => corner.x)
  spacing = corners.size / mark_count + 1

  var places: List<Edge> = [0]
  for i in spacing..corners.size by spacing {
    places.push(roundest(Int(corners[i - spacing].x), Int(corners[i].x)))
  }

  places.push(1 << deepest_level)
  places.dedup()
  marks = places.map(at => Mark { at, passed: corners.partition_point(corner => corner.x <= at) })
  Axis { corners, marks }
}

// Of the edges after `low` and up to `high`, or else `high`, the one that most cells begin at. A
// sum that ends at a mark has no corners to look at.
fn roundest(low: Edge, high: Edge) -> Edge {
  if low == high { return high }
  high - high % (1 << (63 - (low ^ high).leading_zeros()))
}

// The index of the last mark that's at or before x.
fn Axis.mark_before(self, x: Edge) -> Int { @marks.partition_point(mark => mark.at <= x) - 1 }

// The `sum_before` of the corners that are past a mark, leaving out any whose y is over `max_y`.
fn Axis.sum_past(self, mark: Mark, x: Edge, y: Edge, max_y: Edge) -> i128 {
  var sum: i128 = 0
  for corner in @corners[mark.passed..] {
    if corner.x >= x { break }
    if corner.y <= max_y { sum += corner.sum_before(x, y) }
  }

  sum
}

// `grid[row][column]` has the corners that are at or before both of those marks.
pub type Field { columns: Axis, rows: Axis, grid: List<List<Moments>>, points: Points }

pub fn Field.new(take boxes: Boxes) -> Field {
  // The points count too, or a picture's few wider boxes would get too coarse a grid.
  mark_count = (boxes.corners.size + boxes.points.size).isqrt() + 1

  points = Points.new(take boxes.points)
  columns =
    Axis.new((take boxes.corners).map(((x, y), density) => Corner { x, y, density }), mark_count)
  rows = Axis.new(
    columns.corners.map(corner => Corner { ..corner, x: corner.y, y: corner.x }),
    mark_count,
  )

  // For each column's mark, this has the corners since the one before, in the rows so far.
  var strips = List.filled(columns.marks.size, Moments {})
  var grid = List<List<Moments>>(), passed = 0
  for mark in rows.marks {
    for turned in rows.corners[passed..mark.passed] {
      corner = Corner { ..turned, x: turned.y, y: turned.x }
      column = columns.marks.partition_point(other => other.at < corner.x)
      strips[column] = strips[column].plus(corner.moments())
    }

    var row = copy strips
    for column in 1..row.size { row[column] = row[column].plus(row[column - 1]) }
    grid.push(row)
    passed = mark.passed
  }

  Field { columns, rows, grid, points }
}

// What the corners add to the points that are before both x and y.
fn Field.sum_before(self, x: Edge, y: Edge) -> Int {
  (column, row) = (@columns.mark_before(x), @rows.mark_before(y))
  (left, top) = (@columns.marks[column], @rows.marks[row])
  Int(
    @grid[row][column].sum_before(x, y)
      + @columns.sum_past(left, x, y, max_y: y)
      + @rows.sum_past(top, y, x, max_y: left.at)
  )
}

pub fn Field.sum_over(self, square: Cell) -> Int {
  (right, bottom) = (square.x + square.side, square.y + square.side)
  (@sum_before(right, bottom) - @sum_before(right, square.y))
    - (@sum_before(square.x, bottom) - @sum_before(square.x, square.y))
    + @points.sum_over(square)
}

// Splits a cell that holds the field's sum, and gives each quarter its own.
pub fn Field.quarters(self, whole: Cell) -> [Cell; 4] {
  require whole.side > 1
  claim are_quarters(result, whole)
  claim every part in result {
    if @sum_over(part) returns sum { part.quantity == sum }
  }

  // The quarters share corners, so this takes 9 sums and not 16.
  half = whole.side / 2
  top = @halves_above(whole, whole.y)
  middle = @halves_above(whole, whole.y + half)
  bottom = @halves_above(whole, whole.y + whole.side)

  var parts = whole.quarters()
  parts[0].quantity = middle.0 - top.0
  parts[1].quantity = middle.1 - top.1
  parts[2].quantity = bottom.0 - middle.0
  parts[3].quantity = bottom.1 - middle.1
  for edit part in parts { part.quantity += @points.sum_over(part) }
  if join(parts) != whole { panic("a cell holds the field's sum") }
  parts
}

// What the corners add before y, in the left half of the square's columns and in the right.
fn Field.halves_above(self, square: Cell, y: Edge) -> (Int, Int) {
  middle = @sum_before(square.x + square.side / 2, y)
  (middle - @sum_before(square.x, y), @sum_before(square.x + square.side, y) - middle)
}
