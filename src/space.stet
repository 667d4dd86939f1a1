// Decides which pages of the file may be written. A page that a commit stops using isn't free at
// once: the commit has to be durable first, and any reader of an older one has to have finished.
import sorted { SortedSet }
import ./page { Number }

pub type Space {
  pub readonly page_count: Number = 0,
  free: SortedSet<Number> = SortedSet.new(),
  replaced: List<Number> = [],  // The last commit uses these, and the next one won't.
  retired: List<Number> = [],   // Only older commits use these.
}

// Describes a file of which the last commit uses just these pages.
pub fn Space.new(page_count: Number, in_use: Set<Number>) -> Space {
  var space = Space { page_count }
  for number in 0..page_count {
    if not in_use.has(number) { space.retired.push(number) }
  }

  space
}

// Gives out the lowest free page, so that the end of the file tends to empty.
pub fn Space.allocate(edit self) -> Number {
  if @free.pop_first() is some(number) { return number }
  @page_count += 1
  @page_count - 1
}

pub fn Space.release_uncommitted(edit self, number: Number) { _ = @free.add(number) }

pub fn Space.release_committed(edit self, number: Number) { @replaced.push(number) }

pub fn Space.note_commit(edit self) { @retired.append(replace(edit @replaced, [])) }

pub fn Space.note_no_readers(edit self) {
  for number in @retired { _ = @free.add(number) }
  @retired.clear()
}

// Forgets the free pages at the end of the file, so that it can be cut there.
pub fn Space.trim(edit self) {
  while @page_count > 0 and @free.remove(@page_count - 1) { @page_count -= 1 }
}

test "a committed page is reused only after the next commit, and once its readers have gone" {
  var space = Space.new(1, Set.of([0]))
  space.release_committed(0)
  space.note_no_readers()
  expect space.allocate() == 1

  space.note_commit()
  expect space.allocate() == 2

  space.note_no_readers()
  expect space.allocate() == 0
}

test "the unused pages of a file that was just opened may still have readers" {
  var space = Space.new(5, Set.of([1]))
  space.trim()
  expect space.allocate() == 5

  space.release_uncommitted(5)
  space.note_no_readers()
  space.trim()
  expect space.page_count == 2
  expect space.allocate() == 0
}
