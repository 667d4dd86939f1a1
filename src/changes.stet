// The changes that a user makes to quantities, one to a line. Each names a cell by any point in it.
import ./cell { Cell, Quantity }
import ./mesh { Mesh }

data Point { x: Int, y: Int }

type Change =
  | set(Point, quantity: Quantity)
  | add(Point, amount: Int)
  | move(from: Point, to: Point, amount: Quantity)

pub table Problem | message: Str {
  malformed       | "expected `set X Y N`, `add X Y N` or `move X Y X Y N`"
  outside         | "the point is outside the mesh"
  negative        | "the amount is negative"
  not_enough      | "the cell doesn't hold that much"
  too_much        | "the total would be over 9223372036854775807"
}

// A blank line does nothing, and a # begins a comment.
pub fn apply_line(edit target: Mesh, line: [u8]) {
  words = line.cut('#').0.words().list()
  if words.is_empty() { return }
  apply(edit target, parse(words))
}

fn parse(words: [[u8]]) -> Change {
  numbers = words[1..].map(word => word.to_int() else fail Problem.malformed)
  match (words[0].utf8() else fail Problem.malformed, numbers[..]) {
    ("set", [x, y, quantity]) => :set(Point { x, y }, not_negative(quantity))
    ("add", [x, y, amount]) => :add(Point { x, y }, amount)
    ("move", [x, y, to_x, to_y, amount]) =>
      :move(Point { x, y }, Point { x: to_x, y: to_y }, not_negative(amount))
    else => fail Problem.malformed
  }
}

fn not_negative(number: Int) -> Quantity { Quantity.of(number) else fail Problem.negative }

// A failure may leave half of a move made, so nothing may be committed after one.
fn apply(edit target: Mesh, change: Change) {
  claim if succeeds and change is :move(_, _, _) {
    target.summary.total == old target.summary.total
  }

  match change {
    :set(point, quantity) => {
      cell = cell_at(edit target, point)
      add_to(edit target, cell, quantity - cell.quantity)
    }
    :add(point, amount) => add_to(edit target, cell_at(edit target, point), amount)
    :move(from, to, amount) => {
      add_to(edit target, cell_at(edit target, from), -amount)
      add_to(edit target, cell_at(edit target, to), amount)
    }
  }
}

fn cell_at(edit target: Mesh, point: Point) -> Cell {
  target.find(point.x, point.y) else fail Problem.outside
}

fn add_to(edit target: Mesh, cell: Cell, amount: Int) {
  proved require target.known.has(cell)
  claim if succeeds { target.summary.total == old target.summary.total + amount }

  if amount < -cell.quantity { fail Problem.not_enough }
  if amount > Int.max_value() - target.summary.total { fail Problem.too_much }
  target.set_quantity(cell, cell.quantity + amount)
}
