// The nodes of the page tree, and how each is laid out in a page:
//
//     checksum (4 bytes) | size of the body (2 bytes) | body | zeros
import bytes { Bytes }
import crc
import ./cell { Level, Quantity }
import ./curve { Position, starts_square }

pub const size = 4096
const header_size = 6

// These many entries fit in a page, even if all of their numbers take 8 bytes.
pub const leaf_capacity = 448
pub const branch_capacity = 144

// A page's offset in the file has to fit in an Int.
pub type Number = Int where 0 <= it < 1 << 48

// A cell as the tree sees it: a stretch of the curve that fills a square of side 2^scale.
pub data Run { start: Position, scale: Level, quantity: Quantity } where starts_square(start, scale)

pub fn Run.end(self) -> Int { @start + (1 << (2 * @scale)) }

pub fn is_unbroken(runs: [Run]) -> Bool {
  every i in 1..runs.size { runs[i].start == runs[i - 1].end() }
}

// Points to a node. `start` is that of its first run, `commit` is the one that wrote it, and
// `height` is 0 for a leaf. `stamp` tells it from other nodes with the same page and commit
// numbers, and is 0 if it was written before there were stamps.
pub data Link { start: Position, page: Number, commit: Size, height: u8, stamp: u32 = 0 }

// A node is never empty.
pub type Node = leaf(List<Run>) | branch(List<Link>)

pub fn Node.start(self) -> Position {
  match self {
    :leaf(runs) => runs[0].start
    :branch(links) => links[0].start
  }
}

// A leaf saves only where its first run starts, so it can't describe a gap or an overlap.
type Body = leaf(LeafBody) | branch(BranchBody)
data LeafBody { start: Position, scales: List<Level>, quantities: List<Quantity> }

data BranchBody {
  starts: List<Position>,
  pages: List<Number>,
  commits: List<Size>,
  stamps: List<u32>? = none,
}

Body is Bytes { is_saved = true }

pub fn encode(node: Node, link: Link) -> List<u8> {
  require if node is :leaf(runs) { is_unbroken(runs) } else { true }

  page_of(bytes.encode(body_of(node)), link)
}

fn page_of(body: [u8], link: Link) -> List<u8> {
  if header_size + body.size > size { panic("a node has more entries than a page holds") }

  var page = List.filled(size, u8(0))
  page.store_le16(4, u16(body.size))
  page[header_size..header_size + body.size].copy_from(body)
  page.store_le32(0, checksum(page[4..], link))
  page
}

// Returns none unless these bytes are the very node that the link points to.
pub fn decode(page: [u8], link: Link) -> Node? {
  if page.size != size { return none }
  if page.load_le32(0) != checksum(page[4..], link) { return none }

  body = try page.slice(header_size, header_size + Int(page.load_le16(4)))
  node: Node = match try bytes.try_decode<Body>(body) {
    :leaf(leaf) if link.height == 0 => :leaf(try runs_of(leaf))
    :branch(branch) if link.height > 0 => :branch(try links_of(branch, link.height - 1))
    else => return none
  }

  if node.start() == link.start { node } else { none }
}

// The page's number, commit and stamp are part of its checksum, which so also catches a write that
// went to the wrong place or that the disk dropped, and a page from another history.
fn checksum(contents: [u8], link: Link) -> u32 {
  place = crc.crc32c(link.stamp, u64(link.page).le_bytes())
  crc.crc32c(crc.crc32c(place, u64(link.commit).le_bytes()), contents)
}

fn body_of(node: Node) -> Body {
  match node {
    :leaf(runs) => :leaf(LeafBody {
      start: runs[0].start,
      scales: runs.map(run => run.scale),
      quantities: runs.map(run => run.quantity),
    })
    :branch(links) => :branch(BranchBody {
      starts: links.map(link => link.start),
      pages: links.map(link => link.page),
      commits: links.map(link => link.commit),
      stamps: links.map(link => link.stamp),
    })
  }
}

fn runs_of(leaf: LeafBody) -> List<Run>? {
  if leaf.scales.is_empty() or leaf.scales.size != leaf.quantities.size { return none }

  var runs = List<Run>(), next: Int = leaf.start
  for i, scale in leaf.scales {
    start = try Position.of(next)
    if not starts_square(start, scale) { return none }

    run = Run { start, scale, quantity: leaf.quantities[i] }
    runs.push(run)
    next = run.end()
  }

  runs
}

fn links_of(branch: BranchBody, height: u8) -> List<Link>? {
  count = branch.starts.size
  stamps = branch.stamps else List.filled(count, u32(0))
  if count == 0 or branch.pages.size != count { return none }
  if branch.commits.size != count or stamps.size != count { return none }
  if not every i in 1..count { branch.starts[i - 1] < branch.starts[i] } { return none }

  List.filled_by(count, i => Link {
    start: branch.starts[i],
    page: branch.pages[i],
    commit: branch.commits[i],
    height,
    stamp: stamps[i],
  })
}
