// A mesh on disk: the page tree, seen as squares in the plane.
import bytes { Bytes }
import ./cell { Cell, Coordinate, Level, Quantity, Side, is_covered, is_in_area, surround }
import ./curve { Position }
import ./page { Run }
import ./pager { Damaged }
import ./rules { Merge, Split }
import ./tree { Sizes, Tree }

// Level 0 is the whole area, and each level halves the side. Every cell's level is in this range.
pub data Levels { base: Level, max: Level } where base <= max

// The side of the whole area.
pub fn Levels.width(self) -> Side { 1 << @max }

pub fn Levels.base_side(self) -> Side { 1 << (@max - @base) }

// How much of the curve lies in the area.
pub fn Levels.curve_length(self) -> Int { 1 << (2 * @max) }

pub fn Levels.level_of(self, cell: Cell) -> Int { @max - cell.side.trailing_zeros() }

// This is committed together with the cells.
pub data Summary {
  levels: Levels,
  cell_count: Int,
  total: Quantity,
  ripple_start: Position? = none,  // The sharp cell whose ripple this commit is in the middle of.
}

Summary is Bytes { is_saved = true }

pub type Mesh { tree: Tree, pub readonly summary: Summary }

// Makes an even grid at the base level, with the total shared out among its cells.
pub fn create(folder: Path, levels: Levels, total: Quantity, sizes: Sizes) {
  var mesh = Mesh {
    tree: tree.create(folder, Run { start: 0, scale: levels.max, quantity: total }, sizes),
    summary: Summary { levels, cell_count: 1, total },
  }

  var at = 0
  while at < levels.curve_length() {
    cell = mesh.cell_on_curve(at)
    if cell.side > levels.base_side() {
      mesh.replace([cell], cell.quarters())
    } else {
      at += cell.side * cell.side
    }
  }

  mesh.commit()
}

// The mesh stays as it was at this moment, whatever is committed later.
pub fn open_to_read(folder: Path, sizes: Sizes) -> Mesh { opened(tree.open_to_read(folder, sizes)) }

// Waits for any other writer to finish.
pub fn open_to_write(folder: Path, sizes: Sizes) -> Mesh {
  opened(tree.open_to_write(folder, sizes))
}

fn opened(take cells: Tree) -> Mesh {
  summary = bytes.try_decode<Summary>(cells.note)
    else fail Damaged { what: "the summary is corrupt" }
  Mesh { tree: cells, summary }
}

pub fn Mesh.commit(edit self, ripple_start: Position? = none) {
  @summary.ripple_start = ripple_start
  @tree.commit(bytes.encode(@summary))
}

pub fn Mesh.width(self) -> Side { @summary.levels.width() }

pub fn Mesh.commit_number(self) -> Size { @tree.commit_number() }

pub fn Mesh.cell_on_curve(edit self, at: Position) -> Cell {
  claim if succeeds { result.covers(curve.point(at).0, curve.point(at).1) }

  run = @tree.find(at)
  proof curve.stretch_fills_square(run.start, run.scale, at)
  cell_of(run)
}

// Returns the cell that covers a point, or none if that's outside the area.
pub fn Mesh.find(edit self, x: Int, y: Int) -> Cell? {
  claim if succeeds { (result is not none) == is_in_area(@width(), x, y) }
  claim if succeeds and result is some(cell) { cell.covers(x, y) }

  if not (0 <= x < @width() and 0 <= y < @width()) { return none }
  proof curve.visits_each_point_once(x, y, 0)
  @cell_on_curve(curve.position(x, y))
}

// Returns every cell that touches this square from outside. A larger one may be listed twice.
pub fn Mesh.neighbors(edit self, square: Cell) -> List<Cell> {
  claim if succeeds { surround(result, square, @width()) }

  // The rows above and below include the corners.
  var found = List<Cell>()
  @add_row(edit found, max(square.x - 1, 0), square.x + square.side + 1, square.y - 1)
  @add_row(edit found, max(square.x - 1, 0), square.x + square.side + 1, square.y + square.side)
  @add_column(edit found, square.x - 1, square.y, square.y + square.side)
  @add_column(edit found, square.x + square.side, square.y, square.y + square.side)
  found
}

// Adds the cells that cover the points from `left` up to `right`, as far as the area goes.
fn Mesh.add_row(edit self, edit found: List<Cell>, left: Coordinate, right: Int, y: Int) {
  claim every cell in old found { found.has(cell) }
  claim if succeeds {
    every x in left..right { not is_in_area(@width(), x, y) or is_covered(found, x, y) }
  }

  var x: Int = left
  while x < right and @find(x, y) is some(cell) {
    invariant x >= left, every done in left..x { is_covered(found, done, y) }

    found.push(cell)
    x = cell.x + cell.side
  }
}

fn Mesh.add_column(edit self, edit found: List<Cell>, x: Int, top: Coordinate, bottom: Int) {
  claim every cell in old found { found.has(cell) }
  claim if succeeds {
    every y in top..bottom { not is_in_area(@width(), x, y) or is_covered(found, x, y) }
  }

  var y: Int = top
  while y < bottom and @find(x, y) is some(cell) {
    invariant y >= top, every done in top..y { is_covered(found, x, done) }

    found.push(cell)
    y = cell.y + cell.side
  }
}

// Visits every cell, in the order of the curve.
pub fn Mesh.each_cell<E>(edit self, visit: fn(Cell) fails E) {
  @tree.each_run(run => visit(cell_of(run)))
}

pub fn Mesh.set_quantity(edit self, cell: Cell, quantity: Quantity) {
  claim if succeeds {
    @summary.total == old @summary.total - cell.quantity + quantity
  }

  @replace([cell], [Cell { ..cell, quantity }])
  @summary.total += quantity - cell.quantity
}

pub fn Mesh.split(edit self, split: Split) { @replace([split.whole], split.parts) }

pub fn Mesh.merge(edit self, merge: Merge) { @replace(merge.parts, [merge.whole]) }

fn Mesh.replace(edit self, before: [Cell], after: [Cell]) {
  @tree.replace(before.map(run_of), after.map(run_of))
  @summary.cell_count += after.size - before.size
}

pub fn start_of(cell: Cell) -> Position { curve.position(cell.x, cell.y) }

fn cell_of(run: Run) -> Cell {
  (x, y) = curve.point(run.start)
  Cell { x, y, side: 1 << run.scale, quantity: run.quantity }
}

fn run_of(cell: Cell) -> Run {
  Run { start: start_of(cell), scale: cell.side.trailing_zeros(), quantity: cell.quantity }
}
