import system { FakeDisk }
import ./page { Run }

with Fs, Disk, FileInfo, FileControl = FakeDisk.new()

// These tests use a tree of one leaf, which holds one number.
fn leaf_of(quantity: Int) -> Node { :leaf([Run { start: 0, scale: 0, quantity }]) }

fn create_with(quantity: Int) {
  var pager = create("m", 4)
  root = pager.add(leaf_of(quantity), 0)
  pager.commit(Head { root, note: [] })
}

fn replace_root(edit pager: Pager, edit head: Head, quantity: Int) {
  _ = pager.remove(head.root)
  head.root = pager.add(leaf_of(quantity), 0)
}

fn commit_each(quantities: [Int]) {
  var (pager, head) = open_to_write("m", 4)
  for quantity in quantities {
    replace_root(edit pager, edit head, quantity)
    pager.commit(head)
  }
}

fn holds(quantity: Int, folder: Path = "m") -> Bool {
  var (pager, head) = open_to_read(folder, 4)
  pager.read(head.root, node => node == leaf_of(quantity))
}

fn pages_in_file() -> Int { Fs.files["m/mesh.pages"].size / page.size }

test "a folder holds a mesh from its first commit on" {
  _ = create("m", 4)
  expect holds(1) fails Refusal.no_mesh

  create_with(1)
  expect holds(1)
  expect create_with(2) fails Refusal.already_exists
}

test "pages that are written but not committed change nothing" {
  create_with(1)
  var (pager, head) = open_to_write("m", 4)
  replace_root(edit pager, edit head, 2)
  for _ in 0..8 { _ = pager.add(leaf_of(2), 0) }
  pager.make_room()
  expect pages_in_file() > 1 and holds(1)
}

test "commits reuse pages" {
  create_with(0)
  commit_each(List.filled_by(20, i => i + 1))
  expect holds(20) and pages_in_file() <= 3
}

test "a reader keeps its commit, and the room that this took is given back later" {
  create_with(0)
  var (reader, head) = open_to_read("m", 4)
  commit_each([1, 2, 3, 4])
  commit_each([5, 6, 7, 8])
  expect reader.read(head.root, node => node == leaf_of(0))

  _ = take reader
  commit_each([9])
  commit_each([10])
  expect holds(10) and pages_in_file() == 2
}

test "a writer keeps to its own mesh when another takes the folder's name" {
  create_with(1)
  var (pager, head) = open_to_write("m", 4)
  io.rename("m", "moved")
  create_with(2)

  replace_root(edit pager, edit head, 3)
  pager.commit(head)
  expect holds(2) and holds(3, "moved")
}

test "damage to either file is reported" {
  create_with(1)
  Fs.files["m/mesh.pages"][9] ^= 1
  expect holds(1) fails Damaged { what: "page 0 is corrupt" }

  Fs.files["m/mesh.pages"].truncate(100)
  expect holds(1) fails Damaged { what: "page 0 is missing" }
  expect commit_each([]) fails Damaged { what: "page 0 is missing" }

  Fs.files["m/mesh.head"][9] ^= 1
  expect holds(1) fails Damaged { what: "the head is corrupt" }
}

test "a writer refuses a head that leaves out a page in use, and doesn't cut it off" {
  create_with(0)
  commit_each([1])
  folder = io.Folder.open_to_edit("m")
  saved = read_head(folder, folder.open("mesh.pages"))
  save_head(folder, SavedHead { ..saved, page_count: 1 })
  expect commit_each([]) fails Damaged { what: "page 1 is missing" }
  expect holds(1)
}

test "a page that one commit writes twice is reported, if the second write is lost" {
  var pager = create("m", 1)
  first = pager.add(leaf_of(1), 0)
  pager.make_room()
  written_early = copy Fs.files["m/mesh.pages"]

  _ = pager.remove(first)
  root = pager.add(leaf_of(2), 0)
  pager.commit(Head { root, note: [] })
  expect root.page == first.page and holds(2)

  Fs.files["m/mesh.pages"] = written_early
  expect holds(1) fails Damaged { what: "page 0 is corrupt" }
}

// Writes two pages, and then fails to sync them.
fn fail_to_commit() {
  var (pager, head) = open_to_write("m", 4)
  _ = pager.add(leaf_of(9), 0)
  replace_root(edit pager, edit head, 9)
  Disk.failing_syncs = 1
  expect pager.commit(head) fails io.Error { .. }
}

// A block that was first written before a failed sync is never saved, even if it's written again,
// until the file has been cut back before it.
test "a commit doesn't reuse the space that a failed sync added, though a reader was there" {
  create_with(0)
  reader = open_to_read("m", 4)
  fail_to_commit()

  var (pager, head) = open_to_write("m", 4)
  _ = take reader
  for quantity in [1, 2] {
    replace_root(edit pager, edit head, quantity)
    pager.commit(head)
  }

  _ = take pager
  Disk.restart(0)
  expect holds(2)
}

test "a commit leaves no hole in the file for a failed sync to fill" {
  var pager = create("m", 4)
  dropped = pager.add(leaf_of(0), 0)
  root = pager.add(leaf_of(0), 0)
  _ = pager.remove(dropped)
  pager.commit(Head { root, note: [] })
  _ = take pager

  fail_to_commit()
  commit_each([1])
  Disk.restart(0)
  expect holds(1)
}

test "writers that stop as they open the mesh keep the pages that a power cut may need" {
  create_with(0)
  commit_each([1])

  // This commit is in the first page, so the last one looks free. But its head isn't durable.
  var (pager, head) = open_to_write("m", 4)
  replace_root(edit pager, edit head, 2)
  Disk.syncs_before_failure = 2
  expect pager.commit(head) fails InDoubt { .. }
  _ = take pager
  expect head.root.page == 0 and holds(2)

  for good_syncs in [each(0..4), 0] {
    Disk.syncs_before_failure = good_syncs
    commit_each([]) catch _ {}  // It may get as far as opening the mesh.
  }

  Disk.syncs_before_failure = none
  Disk.restart(each(0..20))
  expect holds(1) or holds(2)
  commit_each([3])
  expect holds(3)
}
