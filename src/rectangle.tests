test "a rectangle is read back from its text" (rectangle: Rectangle) {
  expect Rectangle.read("{rectangle}") == rectangle
}

test "a rectangle is four whole numbers, in the order X, Y, W and H" {
  expect Rectangle.read("0,+1,02,9223372036854775807")
    == Rectangle { x: 0, y: 1, width: 2, height: Int.max_value() }
}

test "nothing else is a rectangle" {
  text = each(
    "",
    "1,2,3",
    "1,2,3,4,5",
    "1,2,3,4,",
    ",1,2,3,4",
    "1,,3,4",
    "1 2 3 4",
    "1, 2,3,4",
    "1,2,3,4 ",
    "1,2,3,4.0",
    "1,2,3,0x4",
    "1,2,3,1_0",
    "-1,2,3,4",
    "1,-2,3,4",
    "1,2,0,4",
    "1,2,3,0",
    "1,2,-3,4",
    "9223372036854775808,2,3,4",
    "1,2,3,9223372036854775808",
  )
  expect Rectangle.read(text) is none
}

fn rectangle_of(text: Str) -> Rectangle { Rectangle.read(text) else panic("it's well formed") }

fn fits_in_16(text: Str) -> Bool { rectangle_of(text).fits_in(16) }

test fits_in_16 {
  "0,0,16,16"                                   => true
  "15,15,1,1"                                   => true
  "8,8,9,8"                                     => false
  "8,8,8,9"                                     => false
  "16,0,1,1"                                    => false
  "9223372036854775807,0,9223372036854775807,1" => false
  "0,1,1,9223372036854775807"                   => false
}

// The cell has the squares from (4, 8) to (7, 11).
fn takes_in_cell(text: Str) -> Bool {
  is_inside(Cell { x: 4, y: 8, side: 4, quantity: 0 }, rectangle_of(text))
}

test takes_in_cell {
  "0,0,16,16" => true
  "5,9,1,1"   => true
  "0,0,5,9"   => true
  "7,11,5,5"  => true
  "0,0,4,16"  => false
  "0,0,16,8"  => false
  "8,0,8,16"  => false
  "0,12,16,4" => false
}
