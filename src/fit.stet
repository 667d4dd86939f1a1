// Fits a mesh to a field. From the first commit on, each cell holds the field's sum over its
// square.
//
// Each step is chosen by the field and the cells alone, and no ripple outlasts a split. So the
// result doesn't depend on where the commits fall, or on a kill.
import ./field { Field }
import ./mesh { Mesh, start_of }
import ./rules { Ripple, Split, Threshold, is_sharp }
import ./steps { Batch, Step, Tally, merge_one }
import ./sweep { Sweep }

pub type Fitter {
  pub readonly field: Field,
  pub readonly threshold: Threshold,
  to_split: Sweep,
  to_merge: Sweep,
  pub readonly tally: Tally,
}

// Loads the field into the cells that the mesh has, and commits that.
//
// `max_behind` limits the sweeps' memory, and doesn't change the result. A split by a field can
// uncover detail beside cells that the sweep has passed, so along one long edge the places to go
// back to grow with the mesh. Adapt's even splits uncover nothing, and it does without a limit.
pub fn Fitter.start(
  edit target: Mesh,
  take field: Field,
  threshold: Threshold,
  max_behind: Size = 1 << 16,
) -> Fitter {
  claim if succeeds {
    identical(result.field, old field) and result.threshold == threshold
  }

  // The first commit changes nothing but quantities, and follows a pass that left out no cell.
  claim never uses Mesh.split
  claim never uses Mesh.merge
  claim before Mesh.set_quantity(_, cell, quantity) { quantity == (old field).sum_over(cell) }
  claim before Mesh.commit(_, _) { last load returned :complete }

  earlier_commits = target.commit_number()

  // The first pass lowers every cell that holds too much. If that came too late to raise some of
  // the others, there's room for them in a second.
  first_pass = load(edit target, field)
  if first_pass is :left_some_out {
    second_pass = load(edit target, field)
    if second_pass is :left_some_out { panic("the field's total fits in a mesh") }
  }

  target.commit()
  Fitter {
    field,
    threshold,
    to_split: Sweep.keeping(max_behind),
    to_merge: Sweep.keeping(max_behind),
    tally: Tally { commits: target.commit_number() - earlier_commits },
  }
}

type Pass = complete | left_some_out

// Sets each cell to the field's sum. It leaves one out if, with the old quantities that are still
// in other cells, the total wouldn't fit.
fn load(edit target: Mesh, field: Field) -> Pass {
  claim before Mesh.set_quantity(_, cell, quantity) { quantity == field.sum_over(cell) }

  var at = 0, pass = Pass.complete
  while at < target.summary.levels.curve_length() {
    cell = target.cell_on_curve(at)
    sum = field.sum_over(cell)
    if sum - cell.quantity > Int.max_value() - target.summary.total {
      pass = :left_some_out
    } else if sum != cell.quantity {
      target.set_quantity(cell, sum)
    }

    at += cell.side * cell.side
  }

  pass
}

spec fn follows(split: Split, field: Field, threshold: Threshold) -> Bool {
  split.parts == field.quarters(split.whole) and is_judged_by(split.reason, field, threshold)
}

spec fn is_judged_by(ripple: Ripple, field: Field, threshold: Threshold) -> Bool {
  ripple.threshold == threshold
    and if ripple.uneven_parts is some(parts) {
      parts == field.quarters(ripple.first_cell())
    } else {
      true
    }
}

// Takes up to `batch` steps, and commits them. Returns false if there's no more to do.
pub fn Fitter.commit_batch(edit self, edit target: Mesh, batch: Batch) -> Bool {
  claim identical(@field, old @field), @threshold == old @threshold
  claim target.summary.total == old target.summary.total
  claim before Mesh.split(_, split) { follows(split, old @field, old @threshold) }
  claim before Mesh.merge(_, merge) { merge.threshold == old @threshold }
  claim never uses Mesh.set_quantity

  // Quarters that may merge don't differ sharply, so a merged cell is never uneven.
  done = steps.commit_batch(edit target, batch, (edit changing, edit _ripple_start) => {
    @split_one(edit changing) else merge_one(edit changing, edit @to_merge, @threshold)
  })

  @tally.add(done)
  done.step_count() == batch
}

// Returns none if no cell needs to be split.
fn Fitter.split_one(edit self, edit target: Mesh) -> Step? {
  claim identical(@field, old @field), @threshold == old @threshold
  claim target.summary.total == old target.summary.total
  claim before Mesh.split(_, split) { follows(split, old @field, old @threshold) }

  var ripple = try @next_ripple(edit target)
  loop {
    invariant is_judged_by(ripple, @field, @threshold) and ripple.is_required_by(target.known)

    // In this order, the ripple spreads to the first larger cell on the curve.
    around = target.neighbors(ripple.cell_in_hand()).sorted_by(start_of)
    split = ripple.advance(around, @field) else continue
    target.split(split)

    for part in split.parts { @to_split.revisit(start_of(part)) }
    for other in around {
      if is_sharp(other, split.parts, @threshold) { @to_split.revisit(start_of(other)) }
    }

    if ripple.is_finished() { return :threshold_split }

    // The rest of the ripple is dropped, and the cell that began it is judged afresh.
    @to_split.revisit(start_of(ripple.first_cell()))
    return :size_rule_split
  }
}

fn Fitter.next_ripple(edit self, edit target: Mesh) -> Ripple? {
  claim identical(@field, old @field), @threshold == old @threshold
  claim target.is_only_read_since(old target)
  claim if succeeds and result is some(ripple) {
    is_judged_by(ripple, @field, @threshold) and ripple.is_required_by(target.known)
  }

  while @to_split.next(edit target) is some(cell) {
    if cell.side == 1 { continue }
    ripple = Ripple.start_if_uneven(cell, @field, @threshold)
      else Ripple.start(cell, target.neighbors(cell), @threshold)
    if ripple is not none { return ripple }
  }

  none
}
