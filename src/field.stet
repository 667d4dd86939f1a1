// A field that's a sum of boxes, and its sum over any cell's square.
//
// The field is kept in two parts, and each sum adds up both. A box of 1 by 1 is kept as a dot, and
// any other as its four corners. Dots are far quicker, since none of them has to be looked at by
// itself.
import ./cell { Cell, Quantity, are_quarters, join }
import ./corners { Corner, Corners, Edge }
import ./curve { Position }
import ./dots { Dots }

// It has `density` at each point from `left` up to `right`, and from `top` up to `bottom`.
pub data Box { left: Edge, top: Edge, right: Edge, bottom: Edge, density: Quantity }
  where left < right and top < bottom

// The boxes that have been added so far.
pub type Boxes {
  corners: Map<(u32, u32), Int> = Map(),
  dots: Map<Position, Quantity> = Map(),
  pub readonly total: Quantity = 0,
}

pub fn Boxes.new() -> Boxes { Boxes {} }

// Returns false, and adds nothing, if the total wouldn't fit in a Quantity.
pub fn Boxes.add(edit self, box: Box) -> Bool {
  spec added = box.density * (box.right - box.left) * (box.bottom - box.top)
  claim result == (old @total + added <= Int.max_value())
  claim if result { @total == old @total + added } else { identical(self, old self) }

  area = (box.right - box.left) * (box.bottom - box.top)
  total = i128(box.density) * area + @total
  if total > Int.max_value() { return false }

  @total = Int(total)
  if area == 1 {
    @dots.get_or_insert(curve.position(box.left, box.top), 0) += box.density
  } else {
    for corner in box.corners() {
      @corners.get_or_insert((corner.x, corner.y), 0) += corner.density
    }
  }

  true
}

fn Box.corners(self) -> [Corner; 4] {
  [
    Corner { x: u32(@left), y: u32(@top), density: @density },
    Corner { x: u32(@right), y: u32(@top), density: -@density },
    Corner { x: u32(@left), y: u32(@bottom), density: -@density },
    Corner { x: u32(@right), y: u32(@bottom), density: @density },
  ]
}

// Together, a box's corners add just what the box has at those points.
pub proof fn corners_make_the_box(box: Box, x: Edge, y: Edge) {
  spec width = max(min(x, box.right) - box.left, 0)
  spec height = max(min(y, box.bottom) - box.top, 0)
  spec corners = box.corners()
  claim corners[0].sum_before(x, y)
      + corners[1].sum_before(x, y)
      + corners[2].sum_before(x, y)
      + corners[3].sum_before(x, y)
    == box.density * width * height
}

pub type Field { corners: Corners, dots: Dots }

pub fn Field.new(take boxes: Boxes) -> Field {
  // The dots count too, or a picture's few wider boxes would get too coarse a grid.
  mark_count = (boxes.corners.size + boxes.dots.size).isqrt() + 1
  Field { dots: Dots.new(take boxes.dots), corners: Corners.new(take boxes.corners, mark_count) }
}

pub fn Field.sum_over(self, square: Cell) -> Int {
  @corners.sum_over(square) + @dots.sum_over(square)
}

// Splits a cell that holds the field's sum, and gives each quarter its own.
pub fn Field.quarters(self, whole: Cell) -> [Cell; 4] {
  require whole.side > 1
  claim are_quarters(result, whole)
  claim every part in result {
    if @sum_over(part) returns sum { part.quantity == sum }
  }

  from_corners = @corners.sums_over_quarters(whole)
  var parts = whole.quarters()
  for i in 0..4 {
    parts[i].quantity = from_corners[i] + @dots.sum_over(parts[i])
  }

  if join(parts) != whole { panic("a cell holds the field's sum") }
  parts
}
