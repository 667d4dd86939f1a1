// What a split or a merge does to a whole mesh. Each lemma sees the mesh as a list: the cells that
// the step replaces, with any others earlier and later on the curve. A commit is made only between
// steps, so what each step keeps is true of every commit.
import ./cell { Cell }
import ./rules { Merge, Split }

spec fn is_gentle(cells: [Cell]) -> Bool {
  every a in cells {
    every b in cells { not a.touches(b) or a.side <= 2 * b.side }
  }
}

spec fn times_covered(cells: [Cell], x: Int, y: Int) -> Int {
  cells.count(cell => cell.covers(x, y))
}

spec fn total(cells: [Cell]) -> Int { cells.sum(cell => cell.quantity) }

// No neighbor was left out when the step was decided.
spec fn lists_neighbors(around: [Cell], square: Cell, others: [Cell]) -> Bool {
  every other in others { not square.touches(other) or around.has(other) }
}

pub proof fn split_keeps_the_rules(earlier: [Cell], split: Split, later: [Cell]) {
  spec before = earlier + [split.whole] + later
  spec after = earlier + split.parts[..] + later
  claim total(after) == total(before)
  claim every x: Int {
    every y: Int { times_covered(after, x, y) == times_covered(before, x, y) }
  }

  claim if is_gentle(before) and lists_neighbors(split.around, split.whole, earlier + later) {
    is_gentle(after)
  }
}

pub proof fn merge_keeps_the_rules(earlier: [Cell], merge: Merge, later: [Cell]) {
  spec before = earlier + merge.parts[..] + later
  spec after = earlier + [merge.whole] + later
  claim total(after) == total(before)
  claim every x: Int {
    every y: Int { times_covered(after, x, y) == times_covered(before, x, y) }
  }

  claim if is_gentle(before) and lists_neighbors(merge.around, merge.whole, earlier + later) {
    is_gentle(after)
  }
}
