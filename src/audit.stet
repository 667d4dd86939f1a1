// Reads a whole mesh, and fails with Damaged unless it keeps the rules that hold at every commit.
import ./cell { Cell }
import ./mesh { Mesh, start_of }
import ./pager { Damaged }

pub fn check(edit source: Mesh) {
  claim never uses Mesh.neighbors

  check_cover_and_total(edit source)
  check_size_rule(edit source)
}

fn check_cover_and_total(edit source: Mesh) {
  summary = source.summary
  var covered = 0, count = 0, total: i128 = 0
  source.each_cell(cell => {
    if start_of(cell) != covered {
      fail Damaged { what: "there's a gap or an overlap before {name(cell)}" }
    }

    if cell.side > summary.levels.base_side() {
      fail Damaged { what: "{name(cell)} is coarser than the base level" }
    }

    covered += cell.side * cell.side
    count += 1
    total += cell.quantity
  })

  if covered != summary.levels.curve_length() {
    fail Damaged { what: "the cells don't cover just the area" }
  }

  if count != summary.cell_count {
    fail Damaged { what: "there are {count} cells, and not {summary.cell_count}" }
  }

  if total != summary.total {
    fail Damaged { what: "the cells hold {total}, and not {summary.total}" }
  }
}

// This doesn't use `Mesh.neighbors`, so that a slip there can't hide what it has done.
fn check_size_rule(edit source: Mesh) {
  var at = 0
  while at < source.summary.levels.curve_length() {
    cell = source.cell_on_curve(at)
    for (x, y) in beyond_corners(cell) {
      if source.find(x, y) is some(other) and other.side > 2 * cell.side {
        fail Damaged { what: "{name(cell)} and {name(other)} differ by more than one level" }
      }
    }

    at += cell.side * cell.side
  }
}

// A larger cell touches this one just when it covers one of these points.
fn beyond_corners(cell: Cell) -> [(Int, Int); 4] {
  claim every other: Cell {
    if other.side > cell.side {
      cell.touches(other) == result.any(at => other.covers(at.0, at.1))
    }
  }

  (left, right) = (cell.x - 1, cell.x + cell.side)
  (top, bottom) = (cell.y - 1, cell.y + cell.side)
  [(left, top), (right, top), (left, bottom), (right, bottom)]
}

fn name(cell: Cell) -> Text { "the cell at ({cell.x}, {cell.y})" }
