// Fits a mesh to its values, a few steps to a commit. Every step leaves a valid mesh, so a commit
// may fall anywhere, even in the middle of a ripple.
//
// The next ripple always starts at the first sharp cell on the curve, and a commit records the one
// that's under way. Once no cell is sharp, the next merge is always the first that's allowed. So
// the result doesn't depend on where the commits fall, or on a kill.
//
// With a rectangle, a sharp cell is passed over if it's outside, or if its ripple would reach a
// cell that is. No later step can free it: each cell on the way has a larger neighbor that stays,
// and a smaller one that keeps it from merging.
import ./cell { Cell }
import ./mesh { Mesh, start_of }
import ./rectangle { Rectangle, is_inside }
import ./rules { Merge, Ripple, Split, Threshold }
import ./steps { Batch, Step, Tally, merge_one }
import ./sweep { Sweep }

pub type Adapter {
  pub readonly threshold: Threshold,
  pub readonly within: Rectangle?,
  ripple: Ripple?,
  to_split: Sweep = Sweep.new(),
  to_merge: Sweep = Sweep.new(),
  pub readonly tally: Tally = Tally {},
}

// Any ripple that's under way is one that this mesh needs, at this adapter's threshold, and it
// began inside.
pub spec fn Adapter.fits(self, target: Mesh) -> Bool {
  if @ripple is some(ripple) { is_needed(ripple, target, @threshold, @within) } else { true }
}

spec fn is_needed(ripple: Ripple, target: Mesh, threshold: Threshold, within: Rectangle?) -> Bool {
  ripple.threshold == threshold
    and ripple.uneven_parts is none
    and ripple.is_required_by(target.known)
    and is_inside(ripple.first_cell(), within)
}

// The split is for the sake of a sharp cell, and shares evenly.
pub spec fn uses_no_field(split: Split) -> Bool {
  split.reason.uneven_parts is none and split.parts == split.whole.quarters()
}

// Both the cell that's split and the sharp one that it's split for are inside.
pub spec fn splits_inside(split: Split, within: Rectangle?) -> Bool {
  is_inside(split.whole, within) and is_inside(split.reason.first_cell(), within)
}

pub spec fn merges_inside(merge: Merge, within: Rectangle?) -> Bool {
  every part in merge.parts { is_inside(part, within) }
}

// Takes up any ripple that an earlier run left, if this run could have started it.
pub fn Adapter.new(edit target: Mesh, threshold: Threshold, within: Rectangle? = none) -> Adapter {
  claim if succeeds {
    result.threshold == threshold and result.within == within and result.fits(target)
  }

  at = target.summary.ripple_start else return Adapter { threshold, within, ripple: none }
  cell = target.cell_on_curve(at)
  Adapter { threshold, within, ripple: ripple_from(edit target, cell, threshold, within) }
}

// Takes up to `batch` steps, and commits them. Returns false if there's no more to do.
pub fn Adapter.commit_batch(edit self, edit target: Mesh, batch: Batch) -> Bool {
  proved require @fits(target)
  claim if succeeds { @fits(target) }
  claim @threshold == old @threshold, @within == old @within
  claim target.summary.total == old target.summary.total
  claim before Mesh.split(_, split) { split.reason.threshold == old @threshold }
  claim before Mesh.split(_, split) { uses_no_field(split) }
  claim before Mesh.split(_, split) { splits_inside(split, old @within) }
  claim before Mesh.merge(_, merge) { merge.threshold == old @threshold }
  claim before Mesh.merge(_, merge) { merges_inside(merge, old @within) }

  // The tally counts just the commits that the mesh does.
  claim if succeeds {
    @tally.commits - old @tally.commits == target.commit_number() - old target.commit_number()
  }

  done = steps.commit_batch(edit target, batch, (edit changing, edit ripple_start) => {
    step =
      @split_one(edit changing) else merge_one(edit changing, edit @to_merge, @threshold, @within)
    ripple_start = @ripple.map(ripple => start_of(ripple.first_cell()))
    step
  })

  @tally.add(done)
  done.step_count() == batch
}

// Returns none if no cell needs to be split.
fn Adapter.split_one(edit self, edit target: Mesh) -> Step? {
  proved require @fits(target)
  claim if succeeds { @fits(target) and (result is not none or @ripple is none) }
  claim @threshold == old @threshold, @within == old @within
  claim target.summary.total == old target.summary.total
  claim before Mesh.split(_, split) { split.reason.threshold == old @threshold }
  claim before Mesh.split(_, split) { uses_no_field(split) }
  claim before Mesh.split(_, split) { splits_inside(split, old @within) }

  var ripple = @ripple.take() else try @next_ripple(edit target)
  loop {
    invariant is_needed(ripple, target, @threshold, @within)

    around = target.neighbors(ripple.cell_in_hand())
    split = ripple.advance(around) else continue
    if not is_inside(split.whole, @within) { panic("the ripple was found to stay inside") }

    spec known_before = target.known
    target.split(split)

    // Only the new cells, and those that were smaller than the old one, can have become sharp.
    for part in split.parts { @to_split.revisit(start_of(part)) }
    for other in around {
      if other.side < split.whole.side { @to_split.revisit(start_of(other)) }
    }

    if ripple.is_finished() { return :threshold_split }

    proof rules.ripple_outlasts_split(split, ripple, known_before, target.known)
    @ripple = ripple
    return :size_rule_split
  }
}

fn Adapter.next_ripple(edit self, edit target: Mesh) -> Ripple? {
  claim target.is_only_read_since(old target)
  claim if succeeds and result is some(ripple) { is_needed(ripple, target, @threshold, @within) }

  while @to_split.next(edit target) is some(cell) {
    if ripple_from(edit target, cell, @threshold, @within) is some(ripple) { return ripple }
  }

  none
}

// Returns none unless the cell is sharp, and can be split with no split of a cell outside.
fn ripple_from(edit target: Mesh, cell: Cell, threshold: Threshold, within: Rectangle?) -> Ripple? {
  proved require target.known.has(cell)
  claim target.is_only_read_since(old target)
  claim if succeeds and result is some(ripple) { is_needed(ripple, target, threshold, within) }

  // These can't be split, so their neighbors needn't be looked up.
  if cell.side == 1 or not is_inside(cell, within) { return none }

  ripple = try Ripple.start(cell, target.neighbors(cell), threshold)
  if within is some(rectangle) and not stays_inside(edit target, cell, rectangle) { return none }
  ripple
}

// Whether every cell that this one's ripple would split is inside. That's settled before the first
// split, since nothing requires the splits of a ripple that can't be finished.
fn stays_inside(edit target: Mesh, first: Cell, rectangle: Rectangle) -> Bool {
  claim target.is_only_read_since(old target)

  var reached: List<Cell> = [first], done = 0
  while reached.get(done) is some(cell) {
    if not is_inside(cell, rectangle) { return false }
    for other in target.neighbors(cell) {
      if other.side > cell.side { reached.push_unique(other) }
    }

    done += 1
  }

  true
}
