// Fits a mesh to a field. From the first commit on, each cell holds the field's sum over its
// square.
import ./adapt { Tally }
import ./field { Field }
import ./mesh { Mesh }

pub type Fitter { field: Field, pub readonly tally: Tally }

// Loads the field into the cells that the mesh has, and commits that.
pub fn Fitter.start(edit target: Mesh, take field: Field) -> Fitter {
  earlier_commits = target.commit_number()

  // One pass lowers every cell that holds too much, and then there's room to raise the rest.
  if not load(edit target, field) and not load(edit target, field) {
    panic("the field's total fits in a mesh")
  }

  target.commit()
  Fitter { field, tally: Tally { commits: target.commit_number() - earlier_commits } }
}

// Sets each cell to the field's sum. Returns false if it left any out because, with the old
// quantities that were still in other cells, the total wouldn't have fit.
fn load(edit target: Mesh, field: Field) -> Bool {
  var at = 0, is_whole = true
  while at < target.summary.levels.curve_length() {
    cell = target.cell_on_curve(at)
    sum = field.sum_over(cell)
    if sum - cell.quantity > Int.max_value() - target.summary.total {
      is_whole = false
    } else if sum != cell.quantity {
      target.set_quantity(cell, sum)
    }

    at += cell.side * cell.side
  }

  is_whole
}
