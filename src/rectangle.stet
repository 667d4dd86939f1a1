// A part of the area, as `--within` or a box's line names it.
import ./cell { Cell, Side, is_in_area }

pub type Offset = Int where it >= 0
pub type Length = Int where it >= 1

// The max-level squares from x to x + width - 1, and from y to y + height - 1. These needn't be in
// any mesh, and the sums needn't fit in an Int.
pub data Rectangle { x: Offset, y: Offset, width: Length, height: Length }

Rectangle is Shown {
  fn text(self) -> Text { "{@x},{@y},{@width},{@height}" }
}

pub Rectangle is FromText {
  misfit = "must be X,Y,W,H, in whole numbers, with X and Y at least 0 and W and H at least 1"

  fn read(text: Str) -> Rectangle? {
    words = text.split(',').list()
    [x, y, width, height] = words[..] else return none
    Rectangle {
      x: try Offset.of(try x.to_int()),
      y: try Offset.of(try y.to_int()),
      width: try Length.of(try width.to_int()),
      height: try Length.of(try height.to_int()),
    }
  }
}

pub spec fn Rectangle.covers(self, x: Int, y: Int) -> Bool {
  @x <= x <= @x + @width - 1 and @y <= y <= @y + @height - 1
}

// Whether all of it is in an area of this width.
pub fn Rectangle.fits_in(self, area_width: Side) -> Bool {
  claim never panics
  claim result
    == (is_in_area(area_width, @x, @y)
      and is_in_area(area_width, @x + @width - 1, @y + @height - 1))

  @x <= area_width - @width and @y <= area_width - @height
}

// A cell is inside if it shares a square with the rectangle. With no rectangle, every cell is.
pub fn is_inside(cell: Cell, within: Rectangle?) -> Bool {
  claim never panics

  part = within else return true
  -cell.side < cell.x - part.x < part.width and -cell.side < cell.y - part.y < part.height
}

// The promises about outside cells rest on `is_inside`, so this says what it means in squares.
pub proof fn inside_is_sharing_a_square(cell: Cell, part: Rectangle, x: Int, y: Int) {
  claim if cell.covers(x, y) and part.covers(x, y) { is_inside(cell, part) }

  // This is the first square that they could share.
  spec left = max(cell.x, part.x)
  spec top = max(cell.y, part.y)
  claim if is_inside(cell, part) { cell.covers(left, top) and part.covers(left, top) }
}
