import random
import system { FakeDisk }
import ./forge { committed_squares, tiny }
import ./mesh { Levels }
import ./model as plain { Model, random_point }

with Fs, Disk, FileInfo, FileControl = FakeDisk.new()

// Commits one line, or returns why it was refused.
fn try_line(line: Str) -> Problem? {
  var target = mesh.open_to_write("m", tiny)
  apply_line(edit target, line) catch Problem(problem) { return problem }
  target.commit()
  none
}

type Trial { rng: random.Rng, width: Int, focus: (Int, Int), model: Model }

// Some points are in the smallest cells, and a few are just outside the area.
fn Trial.point(edit self) -> (Int, Int) {
  (x, y) = random_point(edit @rng, @width)
  match @rng.below(12) {
    0 => [(-1, y), (@width, y), (x, -1), (x, @width)][@rng.below(4)]
    1..=5 => (@focus.0 + @rng.below(5) - 2, @focus.1 + @rng.below(5) - 2)
    else => (x, y)
  }
}

fn Trial.is_inside(self, x: Int, y: Int) -> Bool { 0 <= x < @width and 0 <= y < @width }

fn Trial.held(self, x: Int, y: Int) -> Int {
  if @is_inside(x, y) { @model.square_at(x, y).quantity } else { 0 }
}

fn Trial.total(self) -> Int { @model.squares.sum(square => square.quantity) }

// Leans toward the amounts at which a line starts to be refused.
fn Trial.amount(edit self, held: Int) -> Int {
  room = Int.max_value() - @total()
  edge = [0, held, -held, room, room + held, @rng.below(1000), @rng.below(1000)][@rng.below(7)]
  edge.checked_add(@rng.below(3) - 1) else edge
}

fn Trial.add(edit self, x: Int, y: Int, amount: Int) -> Problem? {
  if not @is_inside(x, y) { return :outside }
  if i128(@held(x, y)) + amount < 0 { return :not_enough }
  if i128(@total()) + amount > Int.max_value() { return :too_much }
  @model.set(x, y, @held(x, y) + amount)
  none
}

// Makes up a line and applies it to the model. Returns it, and why it should be refused.
fn Trial.next_line(edit self) -> (Text, Problem?) {
  (x, y) = @point()
  (to_x, to_y) = @point()
  amount = @amount(@held(x, y))
  match @rng.below(3) {
    0 => ("add {x} {y} {amount}", @add(x, y, amount))
    1 => (
      "set {x} {y} {amount}",
      if amount < 0 { :negative } else { @add(x, y, amount - @held(x, y)) },
    )
    else => (
      "move {x} {y} {to_x} {to_y} {amount}",
      if amount < 0 { :negative } else { @add(x, y, -amount) else @add(to_x, to_y, amount) },
    )
  }
}

// Returns the answer to each line.
fn compare_with_model(seed: u64, lines: Int) -> List<Problem?> {
  var rng = random.new(seed)
  levels = Levels { base: 1, max: [2, 6, 31][rng.below(3)] }
  var model = Model.whole(levels.width(), levels.base_side())
  (x, y) = random_point(edit rng, levels.width())
  while model.square_at(x, y).side > 1 { model.split(model.square_at(x, y)) }
  for edit square in model.squares { square.quantity = rng.below(100) }
  forge.create(levels, model.squares)

  var trial = Trial { rng, width: levels.width(), focus: (x, y), model }, answers = List<Problem?>()
  for _ in 0..lines {
    before = copy trial.model
    (line, problem) = trial.next_line()
    if problem is not none { trial.model = before }

    expect try_line(line) == problem
    expect committed_squares() == trial.model.squares
    expect mesh.open_to_read("m", tiny).summary.total == trial.total()
    answers.push(problem)
  }

  answers
}

test "each line changes just the cells at its points, and the total by just that much" (seed: u64) {
  set_time_limit(120s)
  _ = compare_with_model(seed, 20)
}

test "the comparison reaches every answer to a well-formed line" {
  answers = compare_with_model(1, 200)
  expect answers.count(answer => answer is none) > 50
  for problem in [Problem.outside, :negative, :not_enough, :too_much] {
    expect answers.has(problem)
  }
}
