const leaf_link = Link { start: 16, page: 7, commit: 3, height: 0, stamp: 99 }

fn small_leaf() -> Node {
  :leaf([Run { start: 16, scale: 1, quantity: 5 }, Run { start: 20, scale: 0, quantity: 0 }])
}

test "a full leaf of the largest numbers reads back" {
  start = curve.length - leaf_capacity
  node: Node = :leaf(List.filled_by(leaf_capacity, i => Run {
    start: start + i,
    scale: 0,
    quantity: Int.max_value(),
  }))

  expect decode(encode(node, leaf_link), Link { ..leaf_link, start }) == node
}

test "a full branch of the largest numbers reads back" {
  start = curve.length - branch_capacity
  node: Node = :branch(List.filled_by(branch_capacity, i => Link {
    start: start + i,
    page: (1 << 48) - 1,
    commit: 1 << 55,
    height: 1,
    stamp: u32.max_value(),
  }))

  expect decode(encode(node, leaf_link), Link { ..leaf_link, start, height: 2 }) == node
}

test "a page is refused by any link but its own" {
  page = encode(small_leaf(), leaf_link)
  expect decode(page, leaf_link) == small_leaf()
  expect decode(page, Link { ..leaf_link, page: 8 }) is none
  expect decode(page, Link { ..leaf_link, commit: 4 }) is none
  expect decode(page, Link { ..leaf_link, stamp: 98 }) is none
  expect decode(page, Link { ..leaf_link, stamp: 0 }) is none
  expect decode(page, Link { ..leaf_link, start: 0 }) is none
  expect decode(page, Link { ..leaf_link, height: 1 }) is none
}

test "a change to any byte is noticed" {
  var page = encode(small_leaf(), leaf_link)
  for at in 0..size {
    page[at] ^= 1
    expect decode(page, leaf_link) is none
    page[at] ^= 1
  }
}

test "a run that isn't a square is refused" {
  (scale, is_square) = each((2, true), (3, false))
  body: Body = :leaf(LeafBody { start: 16, scales: [scale], quantities: [0] })
  expect (decode(page_of(bytes.encode(body), leaf_link), leaf_link) is not none) == is_square
}

fn branch_body(
  starts: List<Position>,
  pages: List<Number>,
  commits: List<Size>,
  stamps: List<u32>?,
) -> Body {
  :branch(BranchBody { starts, pages, commits, stamps })
}

test "a body that makes no sense is refused, even under a good checksum" {
  (body, height, is_sound) = each(
    (Body.leaf(LeafBody { start: 16, scales: [0], quantities: [1] }), 0, true),
    (Body.leaf(LeafBody { start: 16, scales: [], quantities: [] }), 0, false),
    (Body.leaf(LeafBody { start: 16, scales: [0, 0], quantities: [1] }), 0, false),
    (branch_body([16, 20], [1, 2], [1, 1], [5, 6]), 1, true),
    (branch_body([16, 20], [1, 2], [1, 1], none), 1, true),
    (branch_body([], [], [], none), 1, false),
    (branch_body([16, 16], [1, 2], [1, 1], none), 1, false),
    (branch_body([16, 20], [1], [1, 1], none), 1, false),
    (branch_body([16, 20], [1, 2], [1], none), 1, false),
    (branch_body([16, 20], [1, 2], [1, 1], [5]), 1, false),
  )
  link = Link { ..leaf_link, height: u8(height) }
  expect (decode(page_of(bytes.encode(body), link), link) is not none) == is_sound
}
