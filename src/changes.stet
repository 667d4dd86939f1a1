// The changes that a user makes to quantities, one to a line. Each names a cell by any point in it.
// The boxes of a field are read here too.
import ./cell { Cell, Quantity, Side, is_in_area }
import ./field { Box, Boxes }
import ./mesh { Mesh }

data Point { x: Int, y: Int }

type Change =
  | set(Point, quantity: Quantity)
  | add(Point, amount: Int)
  | move(from: Point, to: Point, amount: Quantity)

pub table Problem | message: Str {
  malformed       | "expected `set X Y N`, `add X Y N` or `move X Y X Y N`"
  not_a_box       | "expected `box X Y W H D`"
  empty_box       | "the box's width or height is below 1"
  box_outside     | "some of the box is outside the mesh"
  inner_cr        | "there's text after a CR, but lines have to end in LF or CR LF"
  after_end       | "only blank lines and comments may follow `end`"
  outside         | "the point is outside the mesh"
  negative        | "the amount is negative"
  not_enough      | "the cell doesn't hold that much"
  too_much        | "the total would be over 9223372036854775807"
}

pub fn apply_line(edit target: Mesh, line: [u8], edit has_ended: Bool) {
  if content_of(line, edit has_ended) is some(text) {
    apply(edit target, parse(text.words().list()))
  }
}

// Returns whether the line has a box. `width` is the mesh's.
pub fn add_box_line(edit boxes: Boxes, width: Side, line: [u8], edit has_ended: Bool) -> Bool {
  // A blank line or a comment is neither a box nor the end.
  spec content = line.cut('#').0.trim()
  claim if succeeds and result { not content.is_empty() }
  claim if succeeds and has_ended and not old has_ended {
    content == "end".bytes and not content.is_empty()
  }

  text = content_of(line, edit has_ended) else return false
  words = text.words().list()
  if words[0] != "box".bytes { fail Problem.not_a_box }

  numbers = words[1..].map(word => word.to_int() else fail Problem.not_a_box)
  [x, y, w, h, density] = numbers[..] else fail Problem.not_a_box
  if not boxes.add(box_of(x, y, w, h, density, width)) { fail Problem.too_much }
  true
}

fn box_of(x: Int, y: Int, w: Int, h: Int, density: Int, width: Side) -> Box {
  claim succeeds
    == (w >= 1
      and h >= 1
      and density >= 0
      and is_in_area(width, x, y)
      and is_in_area(width, x + w - 1, y + h - 1))
  claim if succeeds {
    (result.left, result.top, result.right, result.bottom) == (x, y, x + w, y + h)
      and result.density == density
  }

  if w < 1 or h < 1 { fail Problem.empty_box }
  if not (0 <= x <= width - w and 0 <= y <= width - h) { fail Problem.box_outside }
  Box { left: x, top: y, right: x + w, bottom: y + h, density: not_negative(density) }
}

// A blank line has none, a # begins a comment, and `end` closes the input.
fn content_of(line: [u8], edit has_ended: Bool) -> [u8]? {
  if line.trim_end().has('\r') { fail Problem.inner_cr }

  text = line.cut('#').0.trim()
  if text.is_empty() { return none }
  if has_ended { fail Problem.after_end }

  has_ended = text == "end".bytes
  if has_ended { none } else { text }
}

fn parse(words: [[u8]]) -> Change {
  numbers = words[1..].map(word => word.to_int() else fail Problem.malformed)
  match (words[0].utf8() else fail Problem.malformed, numbers[..]) {
    ("set", [x, y, quantity]) => :set(Point { x, y }, not_negative(quantity))
    ("add", [x, y, amount]) => :add(Point { x, y }, amount)
    ("move", [x, y, to_x, to_y, amount]) =>
      :move(Point { x, y }, Point { x: to_x, y: to_y }, not_negative(amount))
    else => fail Problem.malformed
  }
}

fn not_negative(number: Int) -> Quantity { Quantity.of(number) else fail Problem.negative }

// A failure may leave half of a move made, so nothing may be committed after one.
fn apply(edit target: Mesh, change: Change) {
  // It sets the cell at each point to the right amount, once, and sets no other.
  claim before Mesh.set_quantity(_, cell, quantity) {
    match change {
      :set(point, wanted) => is_at(cell, point) and quantity == wanted
      :add(point, amount) => is_at(cell, point) and quantity == cell.quantity + amount
      :move(from, to, amount) => if Mesh.set_quantity called {
        is_at(cell, to) and quantity == cell.quantity + amount
      } else {
        is_at(cell, from) and quantity == cell.quantity - amount
      }
    }
  }

  claim if succeeds {
    Mesh.set_quantity.calls.size == if change is :move(_, _, _) { 2 } else { 1 }
  }

  claim never uses Mesh.split
  claim never uses Mesh.merge

  // The total changes by just that much.
  claim if succeeds {
    match change {
      :set(_, wanted) => any Mesh.set_quantity(_, cell, _) returned _ {
        target.summary.total == old target.summary.total + wanted - cell.quantity
      }
      :add(_, amount) => target.summary.total == old target.summary.total + amount
      :move(_, _, _) => target.summary.total == old target.summary.total
    }
  }

  match change {
    :set(point, quantity) => {
      cell = cell_at(edit target, point)
      add_to(edit target, cell, quantity - cell.quantity)
    }
    :add(point, amount) => add_to(edit target, cell_at(edit target, point), amount)
    :move(from, to, amount) => {
      add_to(edit target, cell_at(edit target, from), -amount)
      add_to(edit target, cell_at(edit target, to), amount)
    }
  }
}

spec fn is_at(cell: Cell, point: Point) -> Bool { cell.covers(point.x, point.y) }

fn cell_at(edit target: Mesh, point: Point) -> Cell {
  claim if fails Problem(_) { not is_in_area(target.width(), point.x, point.y) }

  target.find(point.x, point.y) else fail Problem.outside
}

fn add_to(edit target: Mesh, cell: Cell, amount: Int) {
  proved require target.known.has(cell)
  claim if succeeds { target.summary.total == old target.summary.total + amount }

  // Nothing is refused that fits.
  claim (fails Problem(_))
    == (cell.quantity + amount < 0 or old target.summary.total + amount > Int.max_value())

  if amount < -cell.quantity { fail Problem.not_enough }
  if amount > Int.max_value() - target.summary.total { fail Problem.too_much }
  target.set_quantity(cell, cell.quantity + amount)
}
