// A mesh on disk: the page tree, seen as squares in the plane.
import bytes { Bytes }
import ./cell { Cell, Coordinate, Level, Quantity, Side, is_covered, is_in_area, surround }
import ./curve { Position }
import ./guarantees { are_among, is_valid }
import ./page { Run }
import ./pager { Damaged }
import ./rules { Merge, Split }
import ./tree { Sizes, Tree }

// Level 0 is the whole area, and each level halves the side. Every cell's level is in this range.
pub data Levels { base: Level, max: Level } where base <= max

// The side of the whole area.
pub fn Levels.width(self) -> Side { 1 << @max }

pub fn Levels.base_side(self) -> Side { 1 << (@max - @base) }

// How much of the curve lies in the area.
pub fn Levels.curve_length(self) -> Int { 1 << (2 * @max) }

pub fn Levels.level_of(self, cell: Cell) -> Int { @max - cell.side.trailing_zeros() }

// This is committed together with the cells.
pub data Summary {
  levels: Levels,
  cell_count: Int,
  total: Quantity,
  ripple_start: Position? = none,  // The sharp cell whose ripple this commit is in the middle of.
}

Summary is Bytes { is_saved = true }

// A proof can't see what's on the disk. So `known` lists the cells that the tree has returned or
// been given since it was opened, less those that have been replaced, and each claim is about any
// mesh that has those cells. That the tree returns only cells that it holds is left to its tests.
pub type Mesh {
  tree: Tree,
  pub readonly summary: Summary,
  pub readonly known: ProofOnly<List<Cell>> = proof_only([]),
}

// These cells make a valid mesh, and agree with the summary and with all that's known of the tree.
pub spec fn Mesh.may_hold(self, cells: [Cell]) -> Bool {
  is_valid(cells, @summary.levels)
    and guarantees.total(cells) == @summary.total
    and cells.size == @summary.cell_count
    and are_among(@known, cells)
}

// Cells have been looked up since then, and none has been changed.
pub spec fn Mesh.is_only_read_since(self, earlier: Mesh) -> Bool {
  @summary == earlier.summary and are_among(earlier.known, @known)
}

// `around` has cells of the mesh as it is now, which leave no gap around the square.
pub spec fn Mesh.knows_all_around(self, square: Cell, around: [Cell]) -> Bool {
  are_among(around, @known) and surround(around, square, @width())
}

// Makes an even grid at the base level, with the total shared out among its cells.
pub fn create(folder: Path, levels: Levels, total: Quantity, sizes: Sizes) {
  var mesh = Mesh {
    tree: tree.create(folder, Run { start: 0, scale: levels.max, quantity: total }, sizes),
    summary: Summary { levels, cell_count: 1, total },
  }

  var at = 0
  while at < levels.curve_length() {
    cell = mesh.cell_on_curve(at)
    if cell.side > levels.base_side() {
      mesh.replace([cell], cell.quarters())
    } else {
      at += cell.side * cell.side
    }
  }

  mesh.commit()
}

// The mesh stays as it was at this moment, whatever is committed later.
pub fn open_to_read(folder: Path, sizes: Sizes) -> Mesh { opened(tree.open_to_read(folder, sizes)) }

// Waits for any other writer to finish.
pub fn open_to_write(folder: Path, sizes: Sizes) -> Mesh {
  opened(tree.open_to_write(folder, sizes))
}

fn opened(take cells: Tree) -> Mesh {
  summary = bytes.try_decode<Summary>(cells.note)
    else fail Damaged { what: "the summary is corrupt" }
  Mesh { tree: cells, summary }
}

pub fn Mesh.commit(edit self, ripple_start: Position? = none) {
  @summary.ripple_start = ripple_start
  @tree.commit(bytes.encode(@summary))
}

pub fn Mesh.width(self) -> Side { @summary.levels.width() }

pub fn Mesh.commit_number(self) -> Size { @tree.commit_number() }

pub fn Mesh.cell_on_curve(edit self, at: Position) -> Cell {
  claim @is_only_read_since(old self)
  claim if succeeds {
    result.covers(curve.point(at).0, curve.point(at).1) and @known.has(result)
  }

  run = @tree.find(at)
  proof curve.stretch_fills_square(run.start, run.scale, at)
  cell = cell_of(run)
  @known = proof_only(@known + [cell])
  cell
}

// Returns the cell that covers a point, or none if that's outside the area.
pub fn Mesh.find(edit self, x: Int, y: Int) -> Cell? {
  claim @is_only_read_since(old self)
  claim if succeeds { (result is not none) == is_in_area(@width(), x, y) }
  claim if succeeds and result is some(cell) { cell.covers(x, y) and @known.has(cell) }

  if not (0 <= x < @width() and 0 <= y < @width()) { return none }
  proof curve.visits_each_point_once(x, y, 0)
  @cell_on_curve(curve.position(x, y))
}

// Returns every cell that touches this square from outside. A larger one may be listed twice.
pub fn Mesh.neighbors(edit self, square: Cell) -> List<Cell> {
  claim @is_only_read_since(old self)
  claim if succeeds { @knows_all_around(square, result) }

  // The rows above and below include the corners.
  var found = List<Cell>()
  @add_row(edit found, max(square.x - 1, 0), square.x + square.side + 1, square.y - 1)
  @add_row(edit found, max(square.x - 1, 0), square.x + square.side + 1, square.y + square.side)
  @add_column(edit found, square.x - 1, square.y, square.y + square.side)
  @add_column(edit found, square.x + square.side, square.y, square.y + square.side)
  found
}

// Adds the cells that cover the points from `left` up to `right`, as far as the area goes.
fn Mesh.add_row(edit self, edit found: List<Cell>, left: Coordinate, right: Int, y: Int) {
  proved require are_among(found, @known)
  claim @is_only_read_since(old self), are_among(old found, found), are_among(found, @known)
  claim if succeeds {
    every x in left..right { not is_in_area(@width(), x, y) or is_covered(found, x, y) }
  }

  var x: Int = left
  while x < right and @find(x, y) is some(cell) {
    found.push(cell)
    x = cell.x + cell.side
  }
}

fn Mesh.add_column(edit self, edit found: List<Cell>, x: Int, top: Coordinate, bottom: Int) {
  proved require are_among(found, @known)
  claim @is_only_read_since(old self), are_among(old found, found), are_among(found, @known)
  claim if succeeds {
    every y in top..bottom { not is_in_area(@width(), x, y) or is_covered(found, x, y) }
  }

  var y: Int = top
  while y < bottom and @find(x, y) is some(cell) {
    found.push(cell)
    y = cell.y + cell.side
  }
}

// Visits every cell, in the order of the curve.
pub fn Mesh.each_cell<E>(edit self, visit: fn(Cell) fails E) {
  @tree.each_run(run => visit(cell_of(run)))
}

// Changes that one cell, whatever the others are.
pub fn Mesh.set_quantity(edit self, cell: Cell, quantity: Quantity) {
  proved require @known.has(cell)
  spec changed = Cell { ..cell, quantity }
  claim if succeeds {
    @summary.total == old @summary.total - cell.quantity + quantity
  }

  claim if succeeds { has_replaced([cell], [changed]) }
  claim every others: List<Cell> {
    if succeeds and (old self).may_hold(others + [cell]) { @may_hold(others + [changed]) }
  } by {
    guarantees.quantity_is_free(others, cell, quantity, @summary.levels)
  }

  @replace([cell], [Cell { ..cell, quantity }])
  @summary.total += quantity - cell.quantity
}

// Keeps a valid mesh valid, with the same total. The split has to be required by the mesh as it is
// now.
pub fn Mesh.split(edit self, split: Split) {
  proved require split.reason.is_required_by(@known)
  proved require @knows_all_around(split.whole, split.around)
  claim @summary.total == old @summary.total, @summary.levels == old @summary.levels
  claim if succeeds { has_replaced([split.whole], split.parts) }
  claim if succeeds {
    are_among(split.parts, @known)
      and every cell in old @known { cell == split.whole or @known.has(cell) }
  }

  claim every others: List<Cell> {
    if succeeds and (old self).may_hold(others + [split.whole]) {
      @may_hold(others + split.parts[..])
    }
  } by {
    guarantees.split_keeps_the_rules(others, split, @summary.levels)
  }

  @replace([split.whole], split.parts)
}

// Keeps a valid mesh valid, with the same total.
pub fn Mesh.merge(edit self, merge: Merge) {
  proved require are_among(merge.parts, @known), @knows_all_around(merge.whole, merge.around)
  proved require merge.whole.side <= @summary.levels.base_side()
  claim @summary.total == old @summary.total, @summary.levels == old @summary.levels
  claim if succeeds { has_replaced(merge.parts, [merge.whole]) }
  claim every others: List<Cell> {
    if succeeds and (old self).may_hold(others + merge.parts[..]) {
      @may_hold(others + [merge.whole])
    }
  } by {
    guarantees.merge_keeps_the_rules(others, merge, @summary.levels)
  }

  @replace(merge.parts, [merge.whole])
}

// The tree has been changed once, and in just this way.
spec fn has_replaced(before: [Cell], after: [Cell]) -> Bool {
  Tree.replace.calls.size == 1
    and any Tree.replace(_, removed, added) returned _ {
      are_runs_of(removed, before) and are_runs_of(added, after)
    }
}

spec fn are_runs_of(runs: [Run], cells: [Cell]) -> Bool {
  runs.size == cells.size and every i in 0..runs.size { cell_of(runs[i]) == cells[i] }
}

fn Mesh.replace(edit self, before: [Cell], after: [Cell]) {
  claim @summary.levels == old @summary.levels, @summary.total == old @summary.total
  claim if succeeds {
    @summary.cell_count == old @summary.cell_count - before.size + after.size
  }

  claim every others: List<Cell> {
    if succeeds and are_among(old @known, others + before) { are_among(@known, others + after) }
  }

  claim if succeeds { has_replaced(before, after) }
  claim if succeeds {
    every cell: Cell {
      @known.has(cell) == (after.has(cell) or ((old @known).has(cell) and not before.has(cell)))
    }
  }

  @tree.replace(before.map(run_of), after.map(run_of))
  @summary.cell_count += after.size - before.size
  @known = proof_only(@known.filter(cell => not before.has(cell)) + after)
}

pub fn start_of(cell: Cell) -> Position { curve.position(cell.x, cell.y) }

fn cell_of(run: Run) -> Cell {
  claim never panics

  (x, y) = curve.point(run.start)
  proof curve.stretch_fills_square(run.start, run.scale, run.start)
  Cell { x, y, side: 1 << run.scale, quantity: run.quantity }
}

fn run_of(cell: Cell) -> Run {
  claim cell_of(result) == cell

  proof curve.visits_each_point_once(cell.x, cell.y, 0)
  Run { start: start_of(cell), scale: cell.side.trailing_zeros(), quantity: cell.quantity }
}
