// A B+ tree of runs, in the order of the curve. After a failure a Tree has to be dropped, since it
// may hold half of a change.
import ./curve { Position }
import ./page { Link, Node, Run, is_unbroken }
import ./pager { Damaged, Head, Pager }

// Tests choose small sizes, to get a tall tree and a full cache from a few cells.
pub data Sizes {
  leaf: Int = page.leaf_capacity,
  branch: Int = page.branch_capacity,
  cache_pages: Int = 2048,
} where 8 <= leaf <= page.leaf_capacity and 8 <= branch <= page.branch_capacity

// `note` is what the caller committed together with the tree.
pub type Tree { pager: Pager, root: Link, pub readonly note: List<u8>, sizes: Sizes }

pub fn create(folder: Path, only: Run, sizes: Sizes) -> Tree {
  var pages = pager.create(folder, sizes.cache_pages)
  root = pages.add(:leaf([only]), 0)
  Tree { pager: pages, root, note: [], sizes }
}

pub fn open_to_read(folder: Path, sizes: Sizes) -> Tree {
  (pages, head) = pager.open_to_read(folder, sizes.cache_pages)
  Tree { pager: pages, root: head.root, note: head.note, sizes }
}

pub fn open_to_write(folder: Path, sizes: Sizes) -> Tree {
  (pages, head) = pager.open_to_write(folder, sizes.cache_pages)
  Tree { pager: pages, root: head.root, note: head.note, sizes }
}

// The number of the commit that this tree is, or that it will be if it has been changed.
pub fn Tree.commit_number(self) -> Size { @root.commit }

// Does nothing if neither the tree nor the note has changed.
pub fn Tree.commit(edit self, note: [u8]) {
  if not @pager.is_uncommitted(@root) {
    if note == @note { return }
    @make_root(@root)
  }

  @pager.commit(Head { root: @root, note })
  @note = note
}

// The node is added again, since a commit is known by its root.
fn Tree.make_root(edit self, link: Link) { @store_root(@pager.remove(link), link.height) }

fn Tree.store_root(edit self, take node: Node, height: u8) {
  links = @store(node, height)
  @root = if links is [only] { only } else { @pager.add(:branch(links), height + 1) }
}

type Found = below(Link) | here(Run) | nowhere

// Returns the run that covers a position.
pub fn Tree.find(edit self, at: Position) -> Run {
  claim if succeeds { result.start <= at < result.end() }

  var link = @root
  loop {
    match @pager.read(link, node => search(node, at)) {
      :below(child) => link = child
      :here(run) if run.start <= at < run.end() => return run
      :here(_) | :nowhere => fail Damaged { what: "no cell covers position {at} of the curve" }
    }
  }
}

fn search(node: Node, at: Position) -> Found {
  if at < node.start() { return :nowhere }
  match node {
    :leaf(runs) => :here(runs[runs.partition_point(run => run.start <= at) - 1])
    :branch(links) => :below(links[child_index(links, at)])
  }
}

fn child_index(links: [Link], at: Position) -> Int {
  links.partition_point(link => link.start <= at) - 1
}

// Visits every run in order.
pub fn Tree.each_run<E>(edit self, visit: fn(Run) fails E) {
  var pending: List<Link> = [@root]
  while pending.pop() is some(link) {
    match @pager.fetch(link) {
      :leaf(runs) => for run in runs { visit(run) }
      :branch(links) => for child in reverse links { pending.push(child) }
    }
  }
}

// Replaces some consecutive runs with up to four that cover the same stretch of the curve.
pub fn Tree.replace(edit self, before: [Run], after: [Run]) {
  require before.size >= 1, 1 <= after.size <= 4
  require is_unbroken(before), is_unbroken(after)
  require before[0].start == after[0].start
  require before[before.size - 1].end() == after[after.size - 1].end()

  @pager.make_room()
  for run in before[1..] { @splice(run, []) }
  @splice(before[0], after)
}

fn Tree.splice(edit self, run: Run, replacements: [Run]) {
  height = @root.height
  node = @spliced(@root, run, replacements)
  if node is :branch([only]) { return @make_root(only) }
  @store_root(node, height)
}

// Takes a node out of the tree, and returns it with the change made. It may then be too full or too
// empty, which its parent mends.
fn Tree.spliced(edit self, link: Link, run: Run, replacements: [Run]) -> Node {
  var node = @pager.remove(link)
  match edit node {
    :leaf(runs) => {
      index = runs.partition_point(other => other.start < run.start)
      if runs.get(index) != run { panic("the run to replace isn't in the tree") }
      _ = runs.remove(index)
      for offset, replacement in replacements { runs.insert(index + offset, replacement) }
    }
    :branch(links) => {
      var index = child_index(links, run.start)
      var child = @spliced(links.remove(index), run, replacements)
      if @is_sparse(child) {
        if index > 0 {
          index -= 1
          child = joined(@pager.remove(links.remove(index)), child)
        } else {
          child = joined(child, @pager.remove(links.remove(index)))
        }
      }

      for offset, stored in @store(child, link.height - 1) { links.insert(index + offset, stored) }
    }
  }

  node
}

// Adds a node to the pager, as two halves if it's too full for one page.
fn Tree.store(edit self, take node: Node, height: u8) -> List<Link> {
  second: Node? = match edit node {
    :leaf(runs) if runs.size > @sizes.leaf => :leaf(runs.split_off(runs.size / 2))
    :branch(links) if links.size > @sizes.branch => :branch(links.split_off(links.size / 2))
    else => none
  }

  var stored: List<Link> = [@pager.add(node, height)]
  if take second is some(half) { stored.push(@pager.add(half, height)) }
  stored
}

fn Tree.is_sparse(self, node: Node) -> Bool {
  match node {
    :leaf(runs) => runs.size < @sizes.leaf / 4
    :branch(links) => links.size < @sizes.branch / 4
  }
}

fn joined(take first: Node, take second: Node) -> Node {
  match (first, second) {
    (:leaf(left), :leaf(right)) => :leaf(left + right)
    (:branch(left), :branch(right)) => :branch(left + right)
    else => panic("siblings have the same height")
  }
}
