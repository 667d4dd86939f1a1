import random
import system { FakeDisk }
import ./adapt { Adapter }
import ./field { field_of }
import ./forge { committed_squares, tiny }
import ./mesh { Levels }
import ./model as plain {
  Model, Patch, covers_once, field_sum, is_gentle, random_patch, random_point,
}

with Fs, Disk, FileInfo, FileControl = FakeDisk.new()

// Runs fit on the mesh and on the model, and compares them after each commit. The run is dropped,
// as a kill would do, after the given number of batches. Returns whether it had finished.
fn fit_both(edit model: Model, patches: [Patch], threshold: Int, batch: Int, batches: Int) -> Bool {
  var target = mesh.open_to_write("m", tiny)
  earlier_commits = target.commit_number()
  earlier = copy model
  max_behind = [0, 3, 1000][threshold % 3]
  var fitter = Fitter.start(edit target, field_of(patches), threshold, max_behind)
  model.load(patches)
  expect committed_squares() == model.squares

  var commits = Int(model != earlier), has_more = true
  for _ in 0..batches {
    has_more = fitter.commit_batch(edit target, batch)
    var steps = 0
    while steps < batch and model.fit_one(patches, threshold) { steps += 1 }
    commits += Int(steps > 0)

    expect committed_squares() == model.squares and has_more == (steps == batch)
    expect mesh.open_to_read("m", tiny).summary.ripple_start is none
    if not has_more { break }
  }

  expect target.commit_number() - earlier_commits == commits
  expect fitter.tally == Tally {
    threshold_splits: model.threshold_splits - earlier.threshold_splits,
    size_rule_splits: model.size_rule_splits - earlier.size_rule_splits,
    merges: model.merges - earlier.merges,
    commits,
  }

  not has_more
}

// Neither the same fit nor adapt has anything to do.
fn expect_settled(patches: [Patch], threshold: Int) {
  var target = mesh.open_to_write("m", tiny)
  var fitter = Fitter.start(edit target, field_of(patches), threshold)
  expect not fitter.commit_batch(edit target, 1) and fitter.tally == Tally {}

  var adapter = Adapter.new(edit target, threshold)
  expect not adapter.commit_batch(edit target, 1) and adapter.tally == Tally {}
}

// Fits one mesh to several fields in turn, with kills, and returns the model that it has matched.
fn compare_with_model(seed: u64) -> Model {
  var rng = random.new(seed)
  levels = Levels { base: rng.below(3), max: 4 }
  mesh.create("m", levels, rng.below(300), tiny)
  var model = Model { squares: committed_squares(), base_side: levels.base_side() }
  for _ in 0..3 {
    // Thresholds near the quantities give uneven meshes and many ties.
    scale = [8, 80, 800][rng.below(3)]
    patches = List.filled_by(rng.below(6), _ => random_patch(edit rng, 16, scale))
    threshold = 1 + rng.below(scale / 2)
    loop {
      is_done = fit_both(edit model, patches, threshold, 1 + rng.below(5), rng.below(8))
      squares = committed_squares()
      expect is_gentle(squares) and covers_once(squares, 16)
      expect squares.all(square => square.quantity == field_sum(patches, square))
      if is_done { break }
    }

    expect_settled(patches, threshold)
  }

  model
}

test "however often it's stopped, each of fit's commits is the model's" (seed: u64) {
  set_time_limit(120s)
  _ = compare_with_model(seed)
}

test "the comparison reaches ripples and merges" {
  model = compare_with_model(1)
  expect model.threshold_splits > 10 and model.size_rule_splits > 3 and model.merges > 10
}

test "fit follows a spike down to level 31, and merges back, as the model does" {
  set_time_limit(120s)
  (x, y) = each((0, 0), ((1 << 31) - 1, 5))
  mesh.create("m", Levels { base: 0, max: 31 }, 7, tiny)
  var model = Model { squares: committed_squares(), base_side: 1 << 31 }
  spike = Patch { x, y, width: 1, height: 1, density: 1000 }
  expect fit_both(edit model, [spike], 999, 16, 1000)
  expect model.square_at(x, y).side == 1 and model.square_at(x, y).quantity == 1000
  expect_settled([spike], 999)

  expect fit_both(edit model, [spike], 1000, 16, 1000)
  expect model.squares.size == 1
}
