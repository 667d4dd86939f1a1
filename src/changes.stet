// The lines that apply reads: changes to quantities. Each names a cell by any point in it.
import ./cell { Cell, Quantity, is_in_area }
import ./input { Input, Mistake }
import ./mesh { Mesh }

data Point { x: Int, y: Int }

type Change =
  | set(Point, quantity: Quantity)
  | add(Point, amount: Int)
  | move(from: Point, to: Point, amount: Quantity)

pub table Problem | message: Str {
  not_a_change    | "expected `set X Y N`, `add X Y N` or `move X Y X Y N`"
  outside         | "the point is outside the mesh"
  not_enough      | "the cell doesn't hold that much"
  negative        | input.negative_amount
  too_much        | input.total_too_large
}

pub fn apply_all(edit target: Mesh, edit lines: Input) {
  lines.each_line(text => {
    apply_line(edit target, text) catch Problem(problem) {
      fail Mistake { message: problem.message }
    }
  })
}

pub fn apply_line(edit target: Mesh, text: [u8]) { apply(edit target, parse(text.words().list())) }

fn parse(words: [[u8]]) -> Change {
  numbers = words[1..].map(word => word.to_int() else fail Problem.not_a_change)
  match (words[0].utf8() else fail Problem.not_a_change, numbers[..]) {
    ("set", [x, y, quantity]) => :set(Point { x, y }, not_negative(quantity))
    ("add", [x, y, amount]) => :add(Point { x, y }, amount)
    ("move", [x, y, to_x, to_y, amount]) =>
      :move(Point { x, y }, Point { x: to_x, y: to_y }, not_negative(amount))
    else => fail Problem.not_a_change
  }
}

fn not_negative(number: Int) -> Quantity { Quantity.of(number) else fail Problem.negative }

// A failure may leave half of a move made, so nothing may be committed after one.
fn apply(edit target: Mesh, change: Change) {
  // It sets the cell at each point to the right amount, once, and sets no other.
  claim before Mesh.set_quantity(_, cell, quantity) {
    match change {
      :set(point, wanted) => is_at(cell, point) and quantity == wanted
      :add(point, amount) => is_at(cell, point) and quantity == cell.quantity + amount
      :move(from, to, amount) => if Mesh.set_quantity called {
        is_at(cell, to) and quantity == cell.quantity + amount
      } else {
        is_at(cell, from) and quantity == cell.quantity - amount
      }
    }
  }

  claim if succeeds {
    Mesh.set_quantity.calls.size == if change is :move(_, _, _) { 2 } else { 1 }
  }

  claim never uses Mesh.split
  claim never uses Mesh.merge

  // The total changes by just that much.
  claim if succeeds {
    match change {
      :set(_, wanted) => any Mesh.set_quantity(_, cell, _) returned _ {
        target.summary.total == old target.summary.total + wanted - cell.quantity
      }
      :add(_, amount) => target.summary.total == old target.summary.total + amount
      :move(_, _, _) => target.summary.total == old target.summary.total
    }
  }

  match change {
    :set(point, quantity) => {
      cell = cell_at(edit target, point)
      add_to(edit target, cell, quantity - cell.quantity)
    }
    :add(point, amount) => add_to(edit target, cell_at(edit target, point), amount)
    :move(from, to, amount) => {
      add_to(edit target, cell_at(edit target, from), -amount)
      add_to(edit target, cell_at(edit target, to), amount)
    }
  }
}

spec fn is_at(cell: Cell, point: Point) -> Bool { cell.covers(point.x, point.y) }

fn cell_at(edit target: Mesh, point: Point) -> Cell {
  claim if fails Problem(_) { not is_in_area(target.width(), point.x, point.y) }

  target.find(point.x, point.y) else fail Problem.outside
}

fn add_to(edit target: Mesh, cell: Cell, amount: Int) {
  proved require target.known.has(cell)
  claim if succeeds { target.summary.total == old target.summary.total + amount }

  // Nothing is refused that fits.
  claim (fails Problem(_))
    == (cell.quantity + amount < 0 or old target.summary.total + amount > Int.max_value())

  if amount < -cell.quantity { fail Problem.not_enough }
  if amount > Int.max_value() - target.summary.total { fail Problem.too_much }
  target.set_quantity(cell, cell.quantity + amount)
}
