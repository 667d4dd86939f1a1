import io
import random
import system { FakeDisk }
import ./audit
import ./changes
import ./forge { committed_squares, tiny }
import ./mesh { Levels }
import ./model as plain {
  Model, Square, Window, covers_once, is_gentle, keeps_outside, random_point, random_window,
}
import ./curve

with Fs, Disk, FileInfo, FileControl = FakeDisk.new()

fn set(x: Int, y: Int, quantity: Int) {
  var target = mesh.open_to_write("m", tiny)
  changes.apply_line(edit target, "set {x} {y} {quantity}")
  target.commit()
}

data Outcome { is_done: Bool, tally: Tally }

// Runs adapt, and drops it after some commits as a kill would.
fn adapt_for(
  commits: Int,
  threshold: Int,
  batch: Int,
  after_commit: fn(),
  within: Window? = none,
) -> Outcome {
  var target = mesh.open_to_write("m", tiny)
  rectangle = within.map(it => Rectangle { x: it.x, y: it.y, width: it.width, height: it.height })
  var adapter = Adapter.new(edit target, threshold, rectangle)
  earlier_commits = target.commit_number()
  for _ in 0..commits {
    has_more = adapter.commit_batch(edit target, batch)
    expect adapter.tally.commits == target.commit_number() - earlier_commits
    after_commit()
    if not has_more { return Outcome { is_done: true, tally: adapter.tally } }
  }

  Outcome { is_done: false, tally: adapter.tally }
}

fn adapt_fully(threshold: Int, within: Window? = none) -> Tally {
  adapt_for(1_000_000, threshold, 64, () => {}, within).tally
}

fn expect_same_steps(tallies: [Tally], model: Model) {
  expect tallies.sum(tally => tally.threshold_splits) == model.threshold_splits
  expect tallies.sum(tally => tally.size_rule_splits) == model.size_rule_splits
  expect tallies.sum(tally => tally.merges) == model.merges
}

// Adapts a mesh that's 16 wide to the end, with kills, and checks each commit. Returns each run's
// tally.
fn adapt_with_kills(edit rng: random.Rng, threshold: Int, within: Window?) -> List<Tally> {
  var tallies = List<Tally>(), earlier = committed_squares()
  loop {
    outcome = adapt_for(1 + rng.below(6), threshold, 1 + rng.below(5), () => {
      squares = committed_squares()
      expect_valid(squares, total_of(earlier))
      if within is some(window) { expect keeps_outside(earlier, squares, window) }
      earlier = squares
    }, within)

    tallies.push(outcome.tally)
    if outcome.is_done { return tallies }
  }
}

fn total_of(squares: [Square]) -> Int { squares.sum(square => square.quantity) }

fn expect_valid(squares: [Square], total: Int) {
  expect is_gentle(squares) and covers_once(squares, 16) and total_of(squares) == total
}

// What each adapt of a comparison takes in.
table Scope  | rounds: Int {
  whole_mesh | 6
  one_part   | 10
}

// Changes and adapts a mesh several times, with kills. Returns the model that it has matched, and
// how many of the adapts of a part left a sharp cell inside.
fn compare_with_model(seed: u64, scope: Scope) -> (Model, Int) {
  var rng = random.new(seed), tallies = List<Tally>(), held_back = 0
  mesh.create("m", Levels { base: 1, max: 4 }, rng.below(300), tiny)
  var model = Model { squares: committed_squares(), base_side: 8 }
  for _ in 0..scope.rounds {
    // Thresholds near the quantities give uneven meshes and many ties.
    scale = [4, 40, 400][rng.below(3)]
    for _ in 0..rng.below(4) {
      (x, y) = if scope is :one_part {
        (rng.below(16), rng.below(16))
      } else {
        square = model.squares[rng.below(model.squares.size)]
        (square.x, square.y)
      }

      quantity = rng.below(4 * scale)
      set(x, y, quantity)
      model.set(x, y, quantity)
    }

    expect committed_squares() == model.squares
    threshold = 1 + rng.below(scale)
    within: Window? = if scope is :one_part { random_window(edit rng, 16) } else { none }
    tallies.append(adapt_with_kills(edit rng, threshold, within))

    model.adapt(threshold, within)
    expect committed_squares() == model.squares
    expect adapt_fully(threshold, within) == Tally {}
    if within is some(window) { held_back += Int(model.has_sharp_inside(threshold, window)) }
  }

  expect_same_steps(tallies, model)
  (model, held_back)
}

test "however often it's stopped, adapt matches the model, and every commit is valid" (seed: u64) {
  set_time_limit(120s)
  _ = compare_with_model(seed, :whole_mesh)
}

test "the comparison reaches ripples and merges" {
  (model, _) = compare_with_model(1, :whole_mesh)
  expect model.threshold_splits > 10 and model.size_rule_splits > 3 and model.merges > 10
}

test "however often it's stopped, adapt matches the model in a part, and keeps the rest" (
  seed: u64,
) {
  set_time_limit(120s)
  _ = compare_with_model(seed, :one_part)
}

test "the comparison of parts reaches ripples, merges and cells that are held back" {
  (model, held_back) = compare_with_model(1, :one_part)
  expect model.threshold_splits > 10 and model.size_rule_splits > 3 and model.merges > 3
  expect held_back > 0
}

// Starts from a mesh that's refined down to one point, with a sharp cell there and at a few other
// levels. Adapts it to a threshold just below those, and then to one that calms everything.
fn compare_deep_mesh(seed: u64, max_level: Int) -> Model {
  var rng = random.new(seed)
  levels = Levels { base: 1, max: max_level }
  var model = Model.whole(levels.width(), levels.base_side())
  (x, y) = random_point(edit rng, levels.width())
  while model.square_at(x, y).side > 2 { model.split(model.square_at(x, y)) }
  model.size_rule_splits = 0

  model.set(x, y, 1000)
  for _ in 0..3 {
    model.squares[rng.below(model.squares.size)].quantity = 990 + rng.below(40)
  }

  forge.create(levels, model.squares)

  var tallies = List<Tally>()
  for threshold in [999, 1_000_000] {
    tallies.push(adapt_fully(threshold))
    model.adapt(threshold)
    expect committed_squares() == model.squares
  }

  expect model.squares.size == 4
  expect_same_steps(tallies, model)
  model
}

test "adapt matches the model on deep meshes" (seed: u64) {
  set_time_limit(120s)
  _ = compare_deep_mesh(seed, 5 + Int(seed % 8))
}

test "adapt matches the model down to level 31, with long ripples" {
  set_time_limit(120s)
  seed: u64 = each(1, 2, 3)
  expect compare_deep_mesh(seed, 31).size_rule_splits > 10
}

// Returns the mesh after each step of an adapt that's restarted after every so many.
fn history(seed: u64, steps_in_a_run: Int, within: Window? = none) -> List<List<Square>> {
  var rng = random.new(seed), meshes = List<List<Square>>()
  io.remove_tree("m")
  mesh.create("m", Levels { base: 1, max: 4 }, 0, tiny)
  for threshold in [300, 100, 30] {
    for _ in 0..3 { set(rng.below(16), rng.below(16), rng.below(1000)) }
    while not adapt_for(steps_in_a_run, threshold, 1, () => {
      squares = committed_squares()
      if meshes.last() != squares { meshes.push(squares) }
    }, within).is_done {}
  }

  meshes
}

test "a restart changes neither the steps nor their order" (seed: u64) {
  set_time_limit(120s)
  expect history(seed, 1) == history(seed, 1_000_000)
}

test "whatever changes between stops, each commit is valid and counted" (seed: u64) {
  set_time_limit(120s)
  var rng = random.new(seed)
  mesh.create("m", Levels { base: 1, max: 4 }, 0, tiny)
  for _ in 0..40 {
    if rng.below(2) == 0 { set(rng.below(16), rng.below(16), rng.below(1000)) }
    total = total_of(committed_squares())
    _ = adapt_for(1 + rng.below(3), 1 + rng.below(2000), 1, () => {
      expect_valid(committed_squares(), total)
    })
  }
}

test "a commit that only drops a ripple is counted" {
  mesh.create("m", Levels { base: 1, max: 4 }, 0, tiny)
  set(0, 0, 1000)
  _ = adapt_fully(999)
  set(0, 8, 500)
  set(8, 8, 500)
  expect adapt_for(1, 200, 1, () => {}).tally == Tally { size_rule_splits: 1, commits: 1 }

  stopped_at = mesh.open_to_read("m", tiny).commit_number()
  tally = adapt_fully(600)
  expect mesh.open_to_read("m", tiny).commit_number() == stopped_at + 1
  expect tally == Tally { commits: 1 }
}

test "an even spread is never split, even by the lowest threshold" (total: Size) {
  mesh.create("m", Levels { base: 2, max: 6 }, total, tiny)
  expect adapt_fully(1) == Tally {}
}

// This leaves a staircase of three cells at each level, down to a corner of the area. The cell at
// (2, 2) is sharp at a threshold of 999, and its ripple takes in every step.
fn make_staircase() {
  mesh.create("m", Levels { base: 1, max: 31 }, 0, tiny)
  for _ in 1..30 {
    set(0, 0, 1000)
    for square in committed_squares()[1..4] { set(square.x, square.y, 0) }
    _ = adapt_fully(999)
  }

  expect committed_squares().size == 91

  set(2, 2, 1000)
}

test "the longest ripple crosses every level, and is valid after each of its steps" {
  make_staircase()
  outcome = adapt_for(87, 999, 1, () => {
    var source = mesh.open_to_read("m", tiny)
    audit.check(edit source)
    expect source.summary.ripple_start == curve.position(2, 2)
  })

  expect outcome.tally == Tally { size_rule_splits: 87, commits: 87 }
  expect adapt_for(1, 999, 1, () => {}).tally == Tally { threshold_splits: 1, commits: 1 }
}

test "the longest ripple isn't begun unless even its farthest cells are inside" {
  set_time_limit(120s)
  make_staircase()
  var model = Model { squares: committed_squares(), base_side: 1 << 30 }
  half = 1 << 30
  expect adapt_fully(999, Window { x: 0, y: 0, width: half, height: half }) == Tally {}

  // The cells at (4, 0) and (0, 4) are sharp too, and their ripples keep to one edge of the area.
  (width, height) = each((half + 1, half), (half, half + 1), (half + 1, half + 1))
  window = Window { x: 0, y: 0, width, height }
  _ = adapt_fully(999, window)
  model.adapt(999, window)
  expect committed_squares() == model.squares
  expect (model.square_at(2, 2).side == 1) == (width > half and height > half)
}

test "a rectangle over the whole mesh changes neither the steps nor their order" (seed: u64) {
  set_time_limit(120s)
  expect history(seed, 3, Window { x: 0, y: 0, width: 16, height: 16 }) == history(seed, 1_000_000)
}

test "whatever ripple an earlier run left, no commit touches a cell outside" (seed: u64) {
  set_time_limit(120s)
  var rng = random.new(seed)
  mesh.create("m", Levels { base: 1, max: 4 }, 0, tiny)
  for _ in 0..20 {
    set(rng.below(16), rng.below(16), rng.below(1000))
    threshold = 1 + rng.below(1000)
    _ = adapt_for(1 + rng.below(3), threshold, 1, () => {})

    window = random_window(edit rng, 16)
    before = committed_squares()
    _ = adapt_for(1 + rng.below(3), threshold, 1, () => {
      squares = committed_squares()
      expect is_gentle(squares) and keeps_outside(before, squares, window)
    }, window)
  }
}
