// What makes a mesh valid, and why a split or a merge keeps it so. A mesh is seen here as a list in
// no particular order: the cells that a step replaces, and all of the others.
import ./cell { Cell, Quantity, are_quarters, is_in_area, surround }
import ./mesh { Levels }
import ./rules { Merge, Split }

pub spec fn is_valid(cells: [Cell], levels: Levels) -> Bool {
  covers_once(cells, levels.width())
    and is_gentle(cells)
    and every cell in cells { cell.side <= levels.base_side() }
}

// Each point of the area is in just one cell, and no point outside it is in any.
spec fn covers_once(cells: [Cell], width: Int) -> Bool {
  every x: Int {
    every y: Int { times_covered(cells, x, y) == Int(is_in_area(width, x, y)) }
  }
}

spec fn times_covered(cells: [Cell], x: Int, y: Int) -> Int {
  cells.count(cell => cell.covers(x, y))
}

spec fn is_gentle(cells: [Cell]) -> Bool {
  every a in cells {
    every b in cells { not a.touches(b) or a.side <= 2 * b.side }
  }
}

pub spec fn total(cells: [Cell]) -> Int { cells.sum(cell => cell.quantity) }

pub spec fn are_among(some_cells: [Cell], cells: [Cell]) -> Bool {
  every cell in some_cells { cells.has(cell) }
}

// The claims about valid meshes would hold trivially if there were none, so this shows one.
pub proof fn four_quarters_are_valid(whole: Cell, levels: Levels) {
  require whole.x == 0,
    whole.y == 0,
    whole.side == levels.width(),
    whole.side == 2 * levels.base_side()
  claim is_valid(whole.quarters(), levels)

  // The whole is the area, so its quarters cover that once.
  quarters_cover_the_whole(whole.quarters(), whole)
}

proof fn one_cell_at_a_point(cells: [Cell], a: Cell, b: Cell, x: Int, y: Int) {
  require cells.has(a), cells.has(b), a != b, a.covers(x, y), b.covers(x, y)
  claim times_covered(cells, x, y) >= 2
}

// If cells of a mesh leave no gap around a square, then every cell that touches it is one of them.
pub proof fn no_neighbor_is_missed(
  others: [Cell],
  inside: [Cell],
  square: Cell,
  around: [Cell],
  width: Int,
  other: Cell,
) {
  require covers_once(others + inside, width)
  require every x: Int {
    every y: Int { times_covered(inside, x, y) == Int(square.covers(x, y)) }
  }

  require are_among(around, others + inside), surround(around, square, width)
  require others.has(other), other.touches(square)
  claim around.has(other)

  // This is the point of the other cell that's nearest to the square.
  x = max(other.x, min(square.x, other.x + other.side - 1))
  y = max(other.y, min(square.y, other.y + other.side - 1))

  // That cell covers it, so one of the others does.
  prove other.covers(x, y)
  prove times_covered(others, x, y) >= 1

  // No point is covered twice, so it's outside the square, and only that cell covers it.
  prove square.borders(x, y)
  if around.first_where(cell => cell.covers(x, y)) is some(found) {
    if found != other { one_cell_at_a_point(others + inside, found, other, x, y) }
  }
}

proof fn quarters_cover_the_whole(parts: [Cell; 4], whole: Cell) {
  require are_quarters(parts, whole)
  claim every x: Int {
    every y: Int { times_covered(parts, x, y) == Int(whole.covers(x, y)) }
  }

  claim total(parts) == whole.quantity
}

// Cells that cover the same points can take each other's place.
proof fn cover_is_kept(others: [Cell], before: [Cell], after: [Cell], width: Int) {
  require covers_once(others + before, width)
  require every x: Int {
    every y: Int { times_covered(after, x, y) == times_covered(before, x, y) }
  }

  claim covers_once(others + after, width)
}

pub proof fn split_keeps_the_rules(others: [Cell], split: Split, levels: Levels) {
  spec before = others + [split.whole]
  spec after = others + split.parts[..]

  require is_valid(before, levels)
  require are_among(split.around, before), surround(split.around, split.whole, levels.width())

  claim is_valid(after, levels)
  claim total(after) == total(before)

  quarters_cover_the_whole(split.parts, split.whole)
  cover_is_kept(others, [split.whole], split.parts, levels.width())
  prove every other in others {
    if other.touches(split.whole) { split.around.has(other) }
  } by {
    no_neighbor_is_missed(others, [split.whole], split.whole, split.around, levels.width(), other)
  }
}

pub proof fn merge_keeps_the_rules(others: [Cell], merge: Merge, levels: Levels) {
  spec before = others + merge.parts[..]
  spec after = others + [merge.whole]

  require is_valid(before, levels), merge.whole.side <= levels.base_side()
  require are_among(merge.around, before), surround(merge.around, merge.whole, levels.width())

  claim is_valid(after, levels)
  claim total(after) == total(before)

  quarters_cover_the_whole(merge.parts, merge.whole)
  cover_is_kept(others, merge.parts, [merge.whole], levels.width())
  prove every other in others {
    if other.touches(merge.whole) { merge.around.has(other) }
  } by {
    no_neighbor_is_missed(others, merge.parts, merge.whole, merge.around, levels.width(), other)
  }
}

pub proof fn quantity_is_free(others: [Cell], cell: Cell, quantity: Quantity, levels: Levels) {
  spec changed = Cell { ..cell, quantity }

  require is_valid(others + [cell], levels)

  claim is_valid(others + [changed], levels)
  claim total(others + [changed]) == total(others + [cell]) - cell.quantity + quantity

  cover_is_kept(others, [cell], [changed], levels.width())
}
