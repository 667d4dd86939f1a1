import bytes
import io
import random
import system { FakeDisk }
import ./forge
import ./mesh { Levels, Summary }
import ./model as plain { Model, is_gentle, random_point }
import ./page { Run }
import ./pager { Head }
import ./tree { Sizes }

with Fs, Disk, FileInfo, FileControl = FakeDisk.new()

// Goes behind the engine's back to split the runs at these positions, whatever the rules say, and
// checks the result. The mesh is 8 wide and holds nothing.
fn check_forged(splits: [Int], summary: Summary) {
  var forged = tree.create("m", Run { start: 0, scale: 3, quantity: 0 }, Sizes {})
  for at in splits {
    run = forged.find(at)
    forged.replace([run], forge.quarters(run))
  }

  forged.commit(bytes.encode(summary))
  var source = mesh.open_to_read("m", Sizes {})
  check(edit source)
}

const levels = Levels { base: 1, max: 3 }

test "a deep corner that's reached by gentle steps passes" {
  expect check_forged([0, 0, 0], Summary { levels, cell_count: 10, total: 0 }) succeeds
}

test "a jump of two levels is found, even if it's only across a corner" {
  expect check_forged([0, 0, 16, 32, 12], Summary {
    levels,
    cell_count: 16,
    total: 0,
  }) fails Damaged {
    what: "the cell at (3, 3) and the cell at (4, 4) differ by more than one level",
  }
}

fn finds_steep_step(deep: Levels, model: Model) -> Bool {
  io.remove_tree("m")
  forge.create(deep, model.squares)
  var source = mesh.open_to_read("m", forge.tiny)
  check(edit source) catch Damaged(damage) {
    expect damage.what.ends_with("differ by more than one level")
    return true
  }

  false
}

test "check finds a steep step just when the model does, at any level" (seed: u64) {
  set_time_limit(120s)
  var rng = random.new(seed)
  deep = Levels { base: 1, max: [4, 9, 31][rng.below(3)] }
  var model = Model.whole(deep.width(), deep.base_side())
  (x, y) = random_point(edit rng, deep.width())
  while model.square_at(x, y).side > 2 { model.split(model.square_at(x, y)) }
  expect not finds_steep_step(deep, model)

  while is_gentle(model.squares) {
    square = model.squares[rng.below(model.squares.size)]
    if square.side > 1 { model.quarter(square) }
  }

  expect finds_steep_step(deep, model)
}

test "a summary that doesn't match the cells is found" {
  (summary, what) = each(
    (Summary { levels, cell_count: 5, total: 0 }, "there are 4 cells, and not 5"),
    (Summary { levels, cell_count: 4, total: 1 }, "the cells hold 0, and not 1"),
    (
      Summary { levels: Levels { base: 1, max: 4 }, cell_count: 4, total: 0 },
      "the cells don't cover just the area",
    ),
    (
      Summary { levels: Levels { base: 2, max: 3 }, cell_count: 4, total: 0 },
      "the cell at (0, 0) is coarser than the base level",
    ),
  )
  expect check_forged([0], summary) fails Damaged { what }
}

test "a gap between two leaves is found" {
  var pages = pager.create("m", 8)
  links = [0, 32].map(start => pages.add(:leaf([Run { start, scale: 2, quantity: 0 }]), 0))
  root = pages.add(:branch(links), 1)
  pages.commit(Head { root, note: bytes.encode(Summary { levels, cell_count: 2, total: 0 }) })

  var source = mesh.open_to_read("m", Sizes {})
  expect check(edit source) fails Damaged {
    what: "there's a gap or an overlap before the cell at (0, 4)",
  }
}
