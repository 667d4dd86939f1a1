// Decides which cells are split and merged. The mesh changes shape only by a Split or a Merge, and
// only this module can make those.
// Wherever a function takes `around`, that has to list every cell that touches the one in question.
// Mesh.split and Mesh.merge have their callers prove that.
import ./cell { Cell, are_quarters, join }
import ./field { Field }
import ./guarantees { are_among }

// Below 1, the remainder of a split would count as a sharp difference.
pub type Threshold = Int where it >= 1

// Whether a cell is more than the threshold away from what it would hold at its neighbor's density.
// Across a change of level, that's any amount that a split could have rounded from or to.
pub fn differs_sharply(cell: Cell, neighbor: Cell, threshold: Threshold) -> Bool {
  claim if neighbor.side == cell.side {
    result == ((cell.quantity - neighbor.quantity).abs() > threshold)
  }

  claim if neighbor.side == 2 * cell.side {
    result == ((4 * cell.quantity - neighbor.quantity).abs() / 4 > threshold)
  }

  claim if 2 * neighbor.side == cell.side {
    result == ((cell.quantity - 4 * neighbor.quantity).abs() - 3 > threshold)
  }

  theirs = i128(neighbor.quantity)
  (least, most) = if neighbor.side > cell.side {
    (theirs / 4, (theirs + 3) / 4)
  } else if neighbor.side < cell.side {
    (4 * theirs - 3, 4 * theirs + 3)
  } else {
    (theirs, theirs)
  }

  not least - threshold <= cell.quantity <= most + threshold
}

// A split doesn't feed on its own rounding, and doesn't undo the reason for a ripple.
pub proof fn splits_are_steady(whole: Cell, other: Cell, threshold: Threshold) {
  require whole.side > 1

  // Quarters of one cell never differ sharply from each other.
  claim every a in whole.quarters() {
    every b in whole.quarters() { not differs_sharply(a, b, threshold) }
  }

  // A neighbor of the same size that was calm stays calm.
  claim if other.side == whole.side and not differs_sharply(other, whole, threshold) {
    every part in whole.quarters() { not differs_sharply(other, part, threshold) }
  }

  // A smaller neighbor that was sharp stays sharp.
  claim if 2 * other.side == whole.side and differs_sharply(other, whole, threshold) {
    every part in whole.quarters() { differs_sharply(other, part, threshold) }
  }
}

// Sharpness is defined only between cells that are within one level, as all that touch are.
pub fn is_sharp(cell: Cell, around: [Cell], threshold: Threshold) -> Bool {
  claim result == is_sharp_among(cell, around, threshold)

  around.any(other => {
    is_comparable =
      other.side == cell.side or other.side == 2 * cell.side or 2 * other.side == cell.side
    cell.touches(other) and is_comparable and differs_sharply(cell, other, threshold)
  })
}

spec fn is_sharp_among(cell: Cell, cells: [Cell], threshold: Int) -> Bool {
  any other in cells { is_sharp_beside(cell, other, threshold) }
}

// This is README.md's table.
spec fn is_sharp_beside(cell: Cell, other: Cell, threshold: Int) -> Bool {
  cell.touches(other)
    and if other.side == cell.side {
      (cell.quantity - other.quantity).abs() > threshold
    } else if other.side == 2 * cell.side {
      (4 * cell.quantity - other.quantity).abs() / 4 > threshold
    } else {
      2 * other.side == cell.side and (cell.quantity - 4 * other.quantity).abs() - 3 > threshold
    }
}

// Whether two of a cell's quarters differ by more than the threshold.
fn are_uneven(parts: [Cell; 4], threshold: Threshold) -> Bool {
  claim result == differ_by_over(parts, threshold)

  parts.any(a => parts.any(b => a.quantity - b.quantity > threshold))
}

spec fn differ_by_over(parts: [Cell; 4], threshold: Int) -> Bool {
  (a, b, c, d) = (parts[0].quantity, parts[1].quantity, parts[2].quantity, parts[3].quantity)
  max(max(a, b), max(c, d)) - min(min(a, b), min(c, d)) > threshold
}

// The cells that are waiting to be split. The threshold requires the first. Each of the others is a
// larger neighbor of the one before, so the size rule requires that it's split sooner.
pub type Ripple {
  pub readonly waiting: List<Cell>,
  pub readonly threshold: Threshold,
  around_first: ProofOnly<List<Cell>>,
  // A field's quarters of the first cell, if it's those that the threshold is applied to.
  pub readonly uneven_parts: ProofOnly<[Cell; 4]?> = proof_only(none),
}
  claim every cell in @waiting { cell.side > 1 }
  claim @waiting.is_empty() or @has_cause_among(@waiting[0], @around_first)
  claim every i in 1..@waiting.size {
    @waiting[i].touches(@waiting[i - 1]) and @waiting[i].side > @waiting[i - 1].side
  }
  claim every j in 0..@waiting.size {
    every i in 0..j { @waiting[i].side < @waiting[j].side }
  }

pub fn Ripple.is_finished(self) -> Bool { @waiting.is_empty() }

// The sharp or uneven cell that began the ripple. It's the last to be split.
pub fn Ripple.first_cell(self) -> Cell {
  require not @is_finished()
  claim result == @waiting.first()

  @waiting[0]
}

// The cell that the ripple has reached. It's split next, unless it touches a larger one.
pub fn Ripple.cell_in_hand(self) -> Cell {
  require not @is_finished()
  claim result == @waiting.last()

  @waiting[@waiting.size - 1]
}

// The threshold and the size rule require these splits in any mesh that has these cells.
pub spec fn Ripple.is_required_by(self, cells: [Cell]) -> Bool {
  not @is_finished() and are_among(@waiting, cells) and @has_cause_among(@first_cell(), cells)
}

spec fn Ripple.has_cause_among(self, first: Cell, cells: [Cell]) -> Bool {
  match @uneven_parts {
    some(parts) => are_quarters(parts, first) and differ_by_over(parts, @threshold)
    none => is_sharp_among(first, cells, @threshold)
  }
}

// Returns none unless the cell is sharp, and isn't of the finest level.
pub fn Ripple.start(cell: Cell, around: [Cell], threshold: Threshold) -> Ripple? {
  claim (result is not none) == (cell.side > 1 and is_sharp_among(cell, around, threshold))
  claim if result is some(ripple) {
    ripple.waiting == [cell] and ripple.threshold == threshold and ripple.around_first == around
  }

  claim if result is some(ripple) { ripple.uneven_parts is none }

  if cell.side == 1 or not is_sharp(cell, around, threshold) { return none }
  Ripple { waiting: [cell], threshold, around_first: proof_only(around) }
}

// Returns none unless the field's sums over two of the cell's quarters differ by more than the
// threshold. The cell has to hold the field's sum over its square, as all do once it's loaded.
pub fn Ripple.start_if_uneven(cell: Cell, field: Field, threshold: Threshold) -> Ripple? {
  require cell.side > 1
  claim if field.quarters(cell) returns sums {
    (result is not none) == differ_by_over(sums, threshold)
  }

  claim if result is some(ripple) {
    ripple.waiting == [cell]
      and ripple.threshold == threshold
      and ripple.uneven_parts == field.quarters(cell)
  }

  // Since the cell holds the field's sum, each quarter's is between 0 and that. So no two can
  // differ by more, and they needn't be worked out.
  if cell.quantity <= threshold { return none }

  parts = field.quarters(cell)
  if not are_uneven(parts, threshold) { return none }
  Ripple {
    waiting: [cell],
    threshold,
    around_first: proof_only([]),
    uneven_parts: proof_only(parts),
  }
}

pub type Split {
  pub readonly whole: Cell,
  pub readonly parts: [Cell; 4],
  pub readonly around: ProofOnly<List<Cell>>,
  pub readonly reason: ProofOnly<Ripple>,
}
  claim are_quarters(@parts, @whole)
  claim @whole.side > 1
  // The parts won't be two levels finer than a neighbor.
  claim every other in @around { not @whole.touches(other) or other.side <= @whole.side }
  // The threshold or the size rule requires it.
  claim @reason.waiting.last() == @whole

// Takes the cells around the one in hand. If any are larger, the ripple spreads to the first of
// those. Otherwise the cell's turn has come, and this returns its split, which shares evenly unless
// there's a field.
pub fn Ripple.advance(edit self, around: [Cell], field: read Field? = none) -> Split? {
  require not @is_finished()
  claim @threshold == old @threshold, @uneven_parts == old @uneven_parts
  claim if result is some(split) {
    split.parts
      == if field is some(sums) { sums.quarters(split.whole) } else { split.whole.quarters() }
  }

  claim match result {
    some(split) => old @waiting == @waiting + [split.whole]
      and split.around == around
      and identical(split.reason, old self)
    none => @waiting.size == old @waiting.size + 1
      and (old @waiting).is_prefix_of(@waiting)
      and around.has(@cell_in_hand())
  }

  whole = @cell_in_hand()
  if around.first_where(other => other.touches(whole) and other.side > whole.side) is some(larger) {
    @waiting.push(larger)
    return none
  }

  split = Split {
    whole,
    parts: if field is some(sums) { sums.quarters(whole) } else { whole.quarters() },
    around: proof_only(around),
    reason: proof_only(self),
  }

  _ = @waiting.pop()
  split
}

// An even split on the way of a sharp cell's ripple leaves the rest of it just as necessary.
pub proof fn ripple_outlasts_split(split: Split, rest: Ripple, before: [Cell], after: [Cell]) {
  require split.reason.is_required_by(before), rest.threshold == split.reason.threshold
  require split.reason.uneven_parts is none, rest.uneven_parts is none
  require not rest.is_finished(), split.reason.waiting == rest.waiting + [split.whole]
  require split.parts == split.whole.quarters(), are_among(split.parts, after)
  require every cell in before { cell == split.whole or after.has(cell) }
  claim rest.is_required_by(after)

  first = rest.first_cell()
  prove every i, cell in rest.waiting {
    split.reason.waiting[i] == cell and cell.side < split.whole.side
  }

  prove if is_sharp_beside(first, split.whole, rest.threshold) {
    any part in split.parts { is_sharp_beside(first, part, rest.threshold) }
  }
}

pub type Merge {
  pub readonly whole: Cell,
  pub readonly parts: [Cell; 4],
  pub readonly around: ProofOnly<List<Cell>>,
  pub readonly threshold: Threshold,
}
  claim are_quarters(@parts, @whole)
  // The whole won't be two levels coarser than a neighbor.
  claim every other in @around { not @whole.touches(other) or 2 * other.side >= @whole.side }
  claim not must_stay_split(@whole, @parts, @around, @threshold)

// Merges four quarters unless the size rule or the threshold needs them apart. `around` is for the
// square that they make up.
pub fn Merge.of(parts: [Cell; 4], around: [Cell], threshold: Threshold) -> Merge? {
  claim if result is some(merge) {
    merge.parts == parts and merge.around == around and merge.threshold == threshold
  }

  claim every whole: Cell {
    if are_quarters(parts, whole) {
      (result is none) == must_stay_split(whole, parts, around, threshold)
    }
  }

  whole = try join(parts)
  if around.any(other => whole.touches(other) and 2 * other.side < whole.side) { return none }
  if is_sharp(whole, around, threshold) { return none }
  for part in parts {
    if is_sharp(part, parts, threshold) or is_sharp(part, around, threshold) { return none }
  }

  Merge { whole, parts, around: proof_only(around), threshold }
}

spec fn must_stay_split(
  whole: Cell,
  parts: [Cell; 4],
  around: [Cell],
  threshold: Threshold,
) -> Bool {
  (any other in around { whole.touches(other) and 2 * other.side < whole.side })
    or is_sharp_among(whole, around, threshold)
    or any part in parts {
      is_sharp_among(part, parts, threshold) or is_sharp_among(part, around, threshold)
    }
}

// A merged cell that isn't sharp doesn't make a neighbor sharp, so merging calls for no more
// splits.
pub proof fn merges_are_steady(whole: Cell, other: Cell, threshold: Threshold) {
  require other.side == whole.side or 2 * other.side == whole.side
  require not differs_sharply(whole, other, threshold)
  claim not differs_sharply(other, whole, threshold)
}

// Nor does a field call for the merged cell to be split again.
pub proof fn merged_quarters_are_even(merge: Merge) {
  claim not differ_by_over(merge.parts, merge.threshold)
}
