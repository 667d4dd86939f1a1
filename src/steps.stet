// What adapt and fit have in common. A step is one split or one merge. Each command has its own way
// to split, but they merge, commit and count their steps alike.
import ./cell { Cell, join }
import ./curve { Position }
import ./guarantees { are_among }
import ./mesh { Mesh, start_of }
import ./rectangle { Rectangle, is_inside }
import ./rules { Merge, Threshold }
import ./sweep { Sweep }

pub type Batch = Int where it >= 1

pub type Step = threshold_split | size_rule_split | merge

pub data Tally {
  threshold_splits: Int = 0,
  size_rule_splits: Int = 0,
  merges: Int = 0,
  commits: Int = 0,
}

pub fn Tally.step_count(self) -> Int { @threshold_splits + @size_rule_splits + @merges }

pub fn Tally.add(edit self, other: Tally) {
  @threshold_splits += other.threshold_splits
  @size_rule_splits += other.size_rule_splits
  @merges += other.merges
  @commits += other.commits
}

// Takes up to `batch` steps, commits them, and returns their tally. `take_step` returns none if
// there's no step to take. It may set the start of an unfinished ripple, for the commit to record.
pub fn commit_batch<E>(
  edit target: Mesh,
  batch: Batch,
  take_step: fn(edit Mesh, edit Position?) -> Step? fails E,
) -> Tally {
  // This has to come before the steps, since a changed mesh has the number of its next commit.
  earlier_commits = target.commit_number()

  var tally = Tally {}, ripple_start: Position? = none
  while tally.step_count() < batch and take_step(edit target, edit ripple_start) is some(step) {
    match step {
      :threshold_split => tally.threshold_splits += 1
      :size_rule_split => tally.size_rule_splits += 1
      :merge => tally.merges += 1
    }
  }

  target.commit(ripple_start)
  Tally { ..tally, commits: target.commit_number() - earlier_commits }
}

// Returns none if no cells can be merged. The sweep looks at each four by way of the first.
pub fn merge_one(
  edit target: Mesh,
  edit to_merge: Sweep,
  threshold: Threshold,
  within: Rectangle? = none,
) -> Step? {
  while to_merge.next(edit target) is some(first) {
    if first.side >= target.summary.levels.base_side() { continue }
    start = start_of(first)
    if start != parent_start(first) { continue }

    var parts = [first; 4]
    for i in 1..4 {
      invariant are_among(parts, target.known)

      parts[i] = target.cell_on_curve(start + i * first.side * first.side)
    }

    whole = join(parts) else continue
    if not parts.all(part => is_inside(part, within)) { continue }

    around = target.neighbors(whole)
    merge = Merge.of(parts, around, threshold) else continue
    target.merge(merge)

    to_merge.revisit(parent_start(whole))
    for other in around { to_merge.revisit(parent_start(other)) }
    return :merge
  }

  none
}

// Where the square that this cell is a quarter of starts.
fn parent_start(cell: Cell) -> Position {
  curve.position(cell.x - cell.x % (2 * cell.side), cell.y - cell.y % (2 * cell.side))
}
