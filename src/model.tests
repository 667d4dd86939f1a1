// A slow, plain mesh, written from README.md's rules. It shares no code with the engine.
import random

pub data Square { x: Int, y: Int, side: Int, quantity: Int }

// The squares are in the order of the curve.
pub data Model {
  squares: List<Square>,
  base_side: Int,
  threshold_splits: Int = 0,
  size_rule_splits: Int = 0,
  merges: Int = 0,
}

// The option `--within X,Y,W,H`.
pub data Window { x: Int, y: Int, width: Int, height: Int }

const everywhere = Window { x: 0, y: 0, width: 1 << 31, height: 1 << 31 }

pub fn is_outside(square: Square, window: Window) -> Bool {
  max(square.x, window.x) > min(square.x + square.side - 1, window.x + window.width - 1)
    or max(square.y, window.y) > min(square.y + square.side - 1, window.y + window.height - 1)
}

pub fn random_window(edit rng: random.Rng, area_width: Int) -> Window {
  (a, b) = (random_point(edit rng, area_width), random_point(edit rng, area_width))
  Window {
    x: min(a.0, b.0),
    y: min(a.1, b.1),
    width: (a.0 - b.0).abs() + 1,
    height: (a.1 - b.1).abs() + 1,
  }
}

// Every square that was outside is still there, with the same quantity.
pub fn keeps_outside(before: [Square], after: [Square], window: Window) -> Bool {
  before.all(square => not is_outside(square, window) or after.has(square))
}

pub fn Model.whole(width: Int, base_side: Int, quantity: Int = 0) -> Model {
  var model = Model { squares: [Square { x: 0, y: 0, side: width, quantity }], base_side }
  while model.squares.find_where(it => it.side > base_side) is some(index) {
    model.quarter(model.squares[index])
  }

  model
}

// Leans toward the area's edges and the borders of large squares, where the curve jumps.
pub fn random_point(edit rng: random.Rng, width: Int) -> (Int, Int) {
  (random_coordinate(edit rng, width), random_coordinate(edit rng, width))
}

fn random_coordinate(edit rng: random.Rng, width: Int) -> Int {
  if rng.below(2) == 0 { return rng.below(width) }
  (rng.below(5) * width / 4 - rng.below(2)).clamp(0, width - 1)
}

fn covers(square: Square, x: Int, y: Int) -> Bool {
  square.x <= x < square.x + square.side and square.y <= y < square.y + square.side
}

pub fn Model.square_at(self, x: Int, y: Int) -> Square {
  @squares.first_where(it => covers(it, x, y)) else panic("the point is inside")
}

pub fn touch(a: Square, b: Square) -> Bool {
  max(a.x, b.x) <= min(a.x + a.side, b.x + b.side)
    and max(a.y, b.y) <= min(a.y + a.side, b.y + b.side)
}

fn is_sharp(square: Square, squares: [Square], threshold: Int) -> Bool {
  squares.any(other => touch(square, other) and distance(square, other) > threshold)
}

fn distance(square: Square, other: Square) -> Int {
  if other.side > square.side { return (4 * square.quantity - other.quantity).abs() / 4 }
  if other.side < square.side { return (square.quantity - 4 * other.quantity).abs() - 3 }
  (square.quantity - other.quantity).abs()
}

pub fn is_gentle(squares: [Square]) -> Bool {
  squares.all(a => squares.all(b => a.side <= 2 * b.side or not touch(a, b)))
}

pub fn covers_once(squares: [Square], width: Int) -> Bool {
  var counts = List.filled(width * width, 0)
  for square in squares {
    if square.x + square.side > width or square.y + square.side > width { return false }
    for y in square.y..square.y + square.side {
      for x in square.x..square.x + square.side { counts[y * width + x] += 1 }
    }
  }

  counts.all(count => count == 1)
}

pub fn Model.set(edit self, x: Int, y: Int, quantity: Int) {
  for edit square in @squares {
    if covers(square, x, y) { square.quantity = quantity }
  }
}

pub fn Model.adapt(edit self, threshold: Int, within: Window? = none) {
  window = within else everywhere
  while @split_first(threshold, window) or @merge_first(threshold, window) {}
}

// It tries each sharp square on a copy, and keeps the first split that harms nothing outside.
fn Model.split_first(edit self, threshold: Int, window: Window) -> Bool {
  for square in copy @squares {
    if square.side == 1 or not is_sharp(square, @squares, threshold) { continue }
    var trial = copy self
    trial.split(square)
    if not keeps_outside(@squares, trial.squares, window) { continue }

    self = trial
    @threshold_splits += 1
    return true
  }

  false
}

pub fn Model.has_sharp_inside(self, threshold: Int, window: Window) -> Bool {
  @squares.any(
    it => it.side > 1 and not is_outside(it, window) and is_sharp(it, @squares, threshold)
  )
}

pub fn Model.split(edit self, square: Square) {
  while @squares.find_where(it => it.side > square.side and touch(it, square)) is some(larger) {
    @split(@squares[larger])
    @size_rule_splits += 1
  }

  @quarter(square)
}

// Splits a square with no regard for the size rule.
pub fn Model.quarter(edit self, square: Square) {
  index = @squares.find(square) else panic("only larger squares were split meanwhile")
  _ = @squares.remove(index)
  side = square.side / 2
  for i, (right, down) in [(0, 0), (1, 0), (0, 1), (1, 1)] {
    quantity = Int((i128(square.quantity) + 3 - i) / 4)
    @squares.insert(index + i, Square {
      x: square.x + right * side,
      y: square.y + down * side,
      side,
      quantity,
    })
  }
}

fn Model.merge_first(edit self, threshold: Int, window: Window = everywhere) -> Bool {
  for index in 0..@squares.size - 3 {
    parts = copy @squares[index..index + 4]
    whole = Square { ..parts[0], side: 2 * parts[0].side, quantity: parts.sum(it => it.quantity) }
    is_square = whole.x % whole.side == 0
      and whole.y % whole.side == 0
      and parts.all(it => 2 * it.side == whole.side)
    if not is_square or whole.side > @base_side { continue }
    if parts.any(it => is_outside(it, window) or is_sharp(it, @squares, threshold)) { continue }

    merged = copy @squares[..index] + [whole] + @squares[index + 4..]
    if is_sharp(whole, merged, threshold) or not is_gentle(merged) { continue }
    @squares = merged
    @merges += 1
    return true
  }

  false
}

// A line `box X Y W H D`.
pub data Patch { x: Int, y: Int, width: Int, height: Int, density: Int }

pub fn field_sum(patches: [Patch], square: Square) -> Int {
  patches.sum(patch => {
    width = min(patch.x + patch.width, square.x + square.side) - max(patch.x, square.x)
    height = min(patch.y + patch.height, square.y + square.side) - max(patch.y, square.y)
    if width > 0 and height > 0 { width * height * patch.density } else { 0 }
  })
}

// It may be a dot, a line or a large box, and holds at most `most` in all.
pub fn random_patch(edit rng: random.Rng, area_width: Int, most: Int) -> Patch {
  (x, y) = random_point(edit rng, area_width)
  width = [1, area_width - x, 1 + rng.below(area_width - x)][rng.below(3)]
  height = [1, area_width - y, 1 + rng.below(area_width - y)][rng.below(3)]
  densest = most / (width * height)
  density = if densest == 0 or rng.below(2) == 0 { densest } else { rng.below(densest) }
  Patch { x, y, width, height, density }
}

pub fn Model.load(edit self, patches: [Patch]) {
  for edit square in @squares { square.quantity = field_sum(patches, square) }
}

// Makes the next step of a fit that has been loaded. Returns false if there's none.
pub fn Model.fit_one(edit self, patches: [Patch], threshold: Int) -> Bool {
  @split_by_field(patches, threshold) or @merge_first(threshold)
}

fn Model.split_by_field(edit self, patches: [Patch], threshold: Int) -> Bool {
  first = copy @squares.first_where(it => {
    it.side > 1 and (is_sharp(it, @squares, threshold) or spread(patches, it) > threshold)
  }) else return false

  var in_hand = first
  while @squares.first_where(it => it.side > in_hand.side and touch(it, in_hand)) is some(larger) {
    in_hand = larger
  }

  index = @squares.find(in_hand) else panic("it's one of them")
  @quarter(in_hand)
  for edit part in @squares[index..index + 4] { part.quantity = field_sum(patches, part) }
  if in_hand == first { @threshold_splits += 1 } else { @size_rule_splits += 1 }
  true
}

// The most that the field's sums over two of the square's quarters differ by.
fn spread(patches: [Patch], square: Square) -> Int {
  side = square.side / 2
  sums = [(0, 0), (side, 0), (0, side), (side, side)]
    .map(((right, down)) => {
      field_sum(patches, Square { ..square, x: square.x + right, y: square.y + down, side })
    })
    .sorted()
  sums[3] - sums[0]
}
