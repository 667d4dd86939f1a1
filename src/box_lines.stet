// The lines that fit reads: a field, with one box to a line.
import ./cell { Side, is_in_area }
import ./field { Box, Boxes, Field }
import ./input { Input, Mistake }
import ./rectangle { Rectangle }

pub table Problem | message: Str {
  not_a_box       | "expected `box X Y W H D`"
  empty_box       | "the box's width or height is below 1"
  box_outside     | "some of the box is outside the mesh"
  negative        | input.negative_amount
  too_much        | input.total_too_large
}

// The input has neither a box nor `end`, as when its feeder has failed.
pub data NoField {}

// `width` is the mesh's.
pub fn read_field(edit lines: Input, width: Side) -> Field {
  proved require lines.progress is :nothing_yet
  claim if succeeds { input.has_read_content() }
  claim if succeeds and old lines.require_end { input.has_read_end() }

  var boxes = Boxes.new()
  lines.each_line(text => {
    add_line(edit boxes, width, text) catch Problem(problem) {
      fail Mistake { message: problem.message }
    }
  })

  if lines.progress is :nothing_yet { fail NoField {} }
  Field.new(boxes)
}

fn add_line(edit boxes: Boxes, width: Side, text: [u8]) {
  words = text.words().list()
  if words[0] != "box".bytes { fail Problem.not_a_box }

  numbers = words[1..].map(word => word.to_int() else fail Problem.not_a_box)
  [x, y, w, h, density] = numbers[..] else fail Problem.not_a_box
  if not boxes.add(box_of(x, y, w, h, density, width)) { fail Problem.too_much }
}

fn box_of(x: Int, y: Int, w: Int, h: Int, density: Int, width: Side) -> Box {
  claim succeeds
    == (w >= 1
      and h >= 1
      and density >= 0
      and is_in_area(width, x, y)
      and is_in_area(width, x + w - 1, y + h - 1))
  claim if succeeds {
    (result.left, result.top, result.right, result.bottom) == (x, y, x + w, y + h)
      and result.density == density
  }

  if w < 1 or h < 1 { fail Problem.empty_box }
  if x < 0 or y < 0 or not Rectangle { x, y, width: w, height: h }.fits_in(width) {
    fail Problem.box_outside
  }

  if density < 0 { fail Problem.negative }
  Box { left: x, top: y, right: x + w, bottom: y + h, density }
}
