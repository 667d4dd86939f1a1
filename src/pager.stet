// Keeps the tree's nodes in a folder, and commits changes to them all or nothing.
//
// A committed page is never changed. A commit writes its nodes to free pages of mesh.pages, syncs
// them, and then replaces mesh.head, which links to the root. So a crash needs no recovery, and a
// reader keeps seeing the commit that it opened.
//
// Writers take turns by a lock on the folder. Readers hold a shared lock on the first byte of
// mesh.pages. A writer asks whether that's held, to learn whether old pages can be reused, but
// never takes it, since it could be suspended before it let go.
import bytes { Bytes }
import crc
import file_details
import io
import ./page { Link, Node, Number }
import ./space { Space }

pub type Refusal = no_mesh | already_exists | hard_linked

// The files don't hold what the engine wrote.
pub data Damaged { what: Text }

// Saving the head failed, perhaps after it had replaced the old one.
pub data InDoubt { cause: io.Error }

// `note` is for the caller, who commits it together with the tree.
pub data Head { root: Link, note: List<u8> }

// Each of the file's first `page_count` pages has been written and synced.
data SavedHead { head: Head, page_count: Number }

SavedHead is Bytes { is_saved = true }

pub type Pager {
  folder: io.Folder,
  file: io.File,
  turn: io.Lock?,  // A reader has none.
  cache_pages: Int,
  last_commit: Size = 0,
  cache: Map<Number, Node> = Map(),
  unwritten: Map<Number, Link> = Map(),
  next_stamp: u32 = 0,
  space: Space,
}

// Page and commit numbers recur: in a copy of the folder, after a writer that didn't commit, and
// when a commit writes a page twice. So each writer stamps its nodes, counting from a random
// number.
fn first_stamp() -> u32 { u32(Random.below(1 << 32)) }

// There's no mesh in the folder until the first commit.
pub fn create(path: Path, cache_pages: Int) -> Pager {
  folder = io.Folder.open_or_create(path)
  turn = take_turn(folder)
  if folder.exists("mesh.head") { fail Refusal.already_exists }

  file = folder.open_to_write("mesh.pages")
  file.resize(0)
  Pager { folder, file, turn, cache_pages, next_stamp: first_stamp(), space: Space.new(0, Set()) }
}

pub fn open_to_read(path: Path, cache_pages: Int) -> (Pager, Head) {
  // The lock comes first, or the head's pages could be reused before it's taken.
  claim before read_head(_, _) { Disk.lock returned :done }

  folder = open_folder(() => io.Folder.open_to_read(path))
  file = folder.open("mesh.pages")
  lock_as_reader(file)
  head = read_head(folder, file).head
  space = Space.new(0, Set())
  (Pager { folder, file, turn: none, cache_pages, last_commit: head.root.commit, space }, head)
}

pub fn open_to_write(path: Path, cache_pages: Int) -> (Pager, Head) {
  // A writer has its turn before it reads the head, and makes that durable before it changes or
  // cuts off a page that the head counts.
  claim before read_head(_, _) { io.Folder.lock(shared: false) returned _ }
  claim before io.File.resize(_, size) {
    io.Folder.save returned _
      or any read_head(_, _) returned saved { size == saved.page_count * page.size }
  }

  claim if succeeds { io.Folder.save returned _ }

  folder = open_folder(() => io.Folder.open_to_edit(path))
  turn = take_turn(folder)
  file = folder.open_to_write("mesh.pages", create: false)
  saved = read_head(folder, file)
  head = saved.head

  // 1. This reports a missing page, so it comes before anything is changed.
  var space = find_space(file, saved)

  // 2. An unfinished commit may have filled the disk, and the next step needs room.
  cut_off_unfinished_commit(file, saved)

  // 3. The last writer may have died before this head was durable. A power cut would then bring
  // back the one before, whose pages look free now.
  save_head(folder, SavedHead { head, page_count: space.page_count })

  // 4. So only now may those be reused, or left out of the count.
  if has_no_readers(file) { space.note_no_readers() }
  give_back_free_pages(folder, file, head, edit space)

  last_commit = head.root.commit
  (Pager { folder, file, turn, cache_pages, last_commit, next_stamp: first_stamp(), space }, head)
}

// No list of free pages is saved, since the branches, which are few, name every page that's in use.
fn find_space(file: io.File, saved: SavedHead) -> Space {
  // If the file was cut short, that's damage only where a page was in use.
  page_count = min(saved.page_count, file.size() / page.size)

  var in_use = Set<Number>(), pending: List<Link> = [saved.head.root]
  while pending.pop() is some(link) {
    if link.page >= page_count { fail Damaged { what: "page {link.page} is missing" } }
    in_use.add(link.page)
    if link.height > 0 and read_node(file, link) is :branch(links) { pending.extend(links) }
  }

  Space.new(page_count, in_use)
}

// Cuts off the pages that the head doesn't count. They can't just be reused: if their sync failed,
// the system may never save those blocks, even if they're written again.
fn cut_off_unfinished_commit(file: io.File, saved: SavedHead) {
  counted_size = saved.page_count * page.size
  if file.size() > counted_size { file.resize(counted_size) }
}

// Cuts off any free pages at the end of the file, once the head has stopped counting them.
fn give_back_free_pages(folder: io.Folder, file: io.File, head: Head, edit space: Space) {
  untrimmed_count = space.page_count
  space.trim()
  if space.page_count == untrimmed_count { return }

  save_head(folder, SavedHead { head, page_count: space.page_count })
  file.resize(space.page_count * page.size)
}

// Refuses a folder that's missing, or has no mesh.
fn open_folder(open: fn() -> io.Folder fails io.Error) -> io.Folder {
  folder = open() catch io.Error { reason: :missing | :not_folder, .. } { fail Refusal.no_mesh }
  if not folder.exists("mesh.head") { fail Refusal.no_mesh }
  folder
}

// Waits for any other writer, and then refuses pages that another folder's head may link to. The
// head itself may be shared, since a save replaces it.
fn take_turn(folder: io.Folder) -> io.Lock {
  turn = folder.lock()
  pages = file_details.metadata_in(folder, "mesh.pages") else return turn
  if pages.kind is :file and pages.links > 1 { fail Refusal.hard_linked }
  turn
}

// Looks at a node, which stays in the tree.
pub fn Pager.read<T: Plain>(edit self, link: Link, look: fn(Node) -> T) -> T {
  if @cache.get(link.page) is some(node) { return look(node) }

  @make_room()
  look(@cache.get_or_insert(link.page, read_node(@file, link)))
}

// Returns a copy of a node without caching it, for a scan that won't come back to it.
pub fn Pager.fetch(self, link: Link) -> Node {
  if @cache.get(link.page) is some(node) { node } else { read_node(@file, link) }
}

pub fn Pager.is_uncommitted(self, link: Link) -> Bool { link.commit > @last_commit }

// Takes a node out of the tree, and gives up its page.
pub fn Pager.remove(edit self, link: Link) -> Node {
  node = @cache.swap_remove(link.page) else read_node(@file, link)
  if @is_uncommitted(link) {
    @space.release_uncommitted(link.page)
  } else {
    @space.release_committed(link.page)
  }

  node
}

pub fn Pager.add(edit self, take node: Node, height: u8) -> Link {
  require @turn is not none

  link = Link {
    start: node.start(),
    page: @space.allocate(),
    commit: @last_commit + 1,
    height,
    stamp: @next_stamp,
  }

  @next_stamp +%= 1
  @cache[link.page] = node
  @unwritten[link.page] = link
  link
}

// The root has to be one that was added since the last commit.
pub fn Pager.commit(edit self, head: Head) {
  require head.root.commit == @last_commit + 1

  // The head is saved only after a sync, and no page is written after that sync.
  claim before io.Folder.save { io.File.sync returned _ }
  claim before io.File.write_at(_, _, _) { not io.File.sync called }
  claim if succeeds { io.Folder.save returned _ }

  if has_no_readers(@file) { @space.note_no_readers() }
  @write_out()
  @file.sync()
  saved = SavedHead { head, page_count: @space.page_count }
  save_head(@folder, saved) catch cause { fail InDoubt { cause } }
  @last_commit += 1
  @space.note_commit()
}

// Empties a full cache. No head links to an uncommitted page, so it can be written early. `add` and
// `remove` never call this, since a node may not be fit to write in the middle of a change.
pub fn Pager.make_room(edit self) {
  if @cache.size < @cache_pages { return }
  @write_out()
  @cache.clear()
}

// A page that has been given up again is written blank, so that the file never has a hole.
fn Pager.write_out(edit self) {
  for number, link in @unwritten {
    contents = match @cache.get(number) {
      some(node) => page.encode(node, link)
      none => List.filled(page.size, u8(0))
    }

    @file.write_at(number * page.size, contents)
  }

  @unwritten.clear()
}

// The readers' lock is on the first byte of mesh.pages.
const lock_offset = 0
const lock_length = 1

// The lock lasts until the file is closed.
fn lock_as_reader(file: io.File) {
  if Disk.lock(file.handle, lock_offset, lock_length, :shared) is :failed(reason) {
    fail file.error(reason)
  }
}

fn has_no_readers(file: io.File) -> Bool {
  match Disk.is_locked(file.handle, lock_offset, lock_length) {
    :unlocked => true
    :locked => false
    :failed(reason) => fail file.error(reason)
  }
}

fn read_node(file: io.File, link: Link) -> Node {
  contents = file.read_exact(link.page * page.size, page.size)
    else fail Damaged { what: "page {link.page} is missing" }
  page.decode(contents, link) else fail Damaged { what: "page {link.page} is corrupt" }
}

fn save_head(folder: io.Folder, saved: SavedHead) {
  body = bytes.encode(saved)
  folder.save("mesh.head", concat([crc.crc32c(0, body).le_bytes(), body]))
}

// Reading the root shows that the head belongs with these pages, before anything relies on it.
fn read_head(folder: io.Folder, pages: io.File) -> SavedHead {
  saved = decode_head(folder.read("mesh.head")) else fail Damaged { what: "the head is corrupt" }
  _ = read_node(pages, saved.head.root)
  saved
}

fn decode_head(contents: [u8]) -> SavedHead? {
  checksum = try contents.le32(0)
  if checksum != crc.crc32c(0, contents[4..]) { return none }
  bytes.try_decode<SavedHead>(contents[4..])
}
