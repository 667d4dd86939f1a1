import io
import random
import system { FakeDisk }
import ./forge { square_of, tiny }
import ./model as plain { Model, random_point, touch }

with Fs, Disk, FileInfo, FileControl = FakeDisk.new()

test "at every level, a cell's neighbors are just the cells that touch it" (seed: u64) {
  set_time_limit(120s)
  var rng = random.new(seed)
  levels = Levels { base: 0, max: [5, 17, 31][rng.below(3)] }
  var model = Model.whole(levels.width(), levels.base_side())

  // These steps needn't be gentle, since finding neighbors doesn't rely on that.
  for _ in 0..2 {
    (x, y) = random_point(edit rng, levels.width())
    while model.square_at(x, y).side > 1 { model.quarter(model.square_at(x, y)) }
  }

  forge.create(levels, model.squares)
  var source = open_to_read("m", tiny)
  for square in model.squares {
    cell = source.find(square.x + square.side - 1, square.y + rng.below(square.side))
      else panic("the point is inside")
    expect square_of(cell) == square
    expect Set.of(source.neighbors(cell).map(square_of))
      == Set.of(model.squares.filter(other => other != square and touch(square, other)))
  }
}

test "a new mesh is the model's even grid, whatever its max level" (total: Quantity) {
  for max_level in 0..=31 {
    levels = Levels { base: min(max_level, Int(total % 4)), max: max_level }
    model = Model.whole(levels.width(), levels.base_side(), total)
    io.remove_tree("m")
    create("m", levels, total, tiny)
    expect forge.committed_squares() == model.squares
    expect open_to_read("m", tiny).summary
      == Summary { levels, cell_count: model.squares.size, total }
  }
}
