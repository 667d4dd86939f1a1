import random
import system { FakeDisk }
import ./forge { tiny }

with Fs, Disk, FileInfo, FileControl = FakeDisk.new()

const tight_cache = Sizes { ..tiny, cache_pages: 5 }
const whole = Run { start: 0, scale: 6, quantity: 0 }

fn Tree.runs(edit self) -> List<Run> {
  var runs = List<Run>()
  @each_run(run => runs.push(run))
  runs
}

// A tree, and the plain list that it should match.
type Pair { tree: Tree, model: List<Run> }

fn new_pair() -> Pair {
  Pair { tree: create("m", whole, tight_cache), model: [whole] }
}

fn Pair.replace(edit self, index: Int, count: Int, after: [Run]) {
  @tree.replace(@model[index..index + count], after)
  @model = copy @model[..index] + after + @model[index + count..]
}

fn Pair.try_split(edit self, index: Int) {
  run = @model[index]
  if run.scale == 0 { return }
  length = (run.end() - run.start) / 4
  @replace(index, 1, List.filled_by(4, i => Run {
    start: run.start + i * length,
    scale: run.scale - 1,
    quantity: index + i,
  }))
}

fn Pair.try_merge(edit self, index: Int) {
  run = @model[index]
  if run.start % (4 * (run.end() - run.start)) != 0 or index + 4 > @model.size { return }
  if @model[index..index + 4].all(other => other.scale == run.scale) {
    @replace(index, 4, [Run { ..run, scale: run.scale + 1 }])
  }
}

fn Pair.reopened(take self) -> Pair {
  Pair { tree, model } = take self
  var closing = tree
  closing.commit("note")
  _ = take closing
  opened = open_to_write("m", tight_cache)
  expect opened.note == "note".bytes
  Pair { tree: opened, model }
}

fn Pair.expect_match(edit self) {
  expect @tree.runs() == @model
  for run in @model {
    expect @tree.find(run.start) == run and @tree.find(run.end() - 1) == run
  }
}

test "a tree matches a plain list as it grows tall and shrinks back to one leaf" (seed: u64) {
  var rng = random.new(seed), pair = new_pair()
  while pair.tree.root.height < 2 or pair.model.size < 120 {
    pair.try_split(rng.below(pair.model.size))
    if rng.below(4) == 0 { pair.try_merge(rng.below(pair.model.size)) }
    if rng.below(10) == 0 { pair.tree.commit("") }
  }

  pair.expect_match()
  pair.replace(0, 1, [pair.model[0]])
  pair = pair.reopened()
  pair.expect_match()

  while pair.model.size > 1 {
    pair.try_merge(rng.below(pair.model.size))
    if rng.below(100) == 0 { pair.tree.commit("") }
    if rng.below(200) == 0 { pair.expect_match() }
  }

  pair.expect_match()
  expect pair.tree.root.height == 0
}

test "a commit is made only if the tree or its note has changed" {
  var pair = new_pair().reopened()
  pair.tree.commit("note")
  expect pair.tree.commit_number() == 1

  pair.tree.commit("another")
  expect pair.tree.commit_number() == 2 and open_to_read("m", tight_cache).note == "another".bytes
}

test "a position past the last run is reported" {
  var pair = new_pair()
  expect pair.tree.find(whole.end()) fails Damaged { .. }
}
