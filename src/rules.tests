fn square(x: Int, y: Int, side: Int, quantity: Int) -> Cell { Cell { x, y, side, quantity } }

fn differs(side: Int, quantity: Int, other_side: Int, other_quantity: Int) -> Bool {
  differs_sharply(square(0, 0, side, quantity), square(8, 0, other_side, other_quantity), 10)
}

test differs {
  2, 100, 2, 110                                     => false
  2, 100, 2, 111                                     => true
  2, 100, 2, 89                                      => true
  2, 100, 4, 400                                     => false
  2, 100, 4, 443                                     => false
  2, 100, 4, 444                                     => true
  4, 413, 2, 100                                     => false
  4, 414, 2, 100                                     => true
  4, 0, 2, 0x7fff_ffff_ffff_ffff                     => true
  2, 0x2000_0000_0000_0000, 4, 0x7fff_ffff_ffff_ffff => false
}

test "a calm cell, a cell of the finest level and a cell with no neighbor start no ripple" {
  expect Ripple.start(square(0, 0, 2, 5), [square(2, 0, 2, 6)], 1) is none
  expect Ripple.start(square(0, 0, 1, 500), [square(1, 0, 1, 0)], 1) is none
  expect Ripple.start(square(0, 0, 2, 500), [], 1) is none
}

test "a ripple splits the larger neighbor first" {
  sharp = square(2, 2, 2, 500)
  larger = square(4, 4, 4, 0)
  var ripple = Ripple.start(sharp, [larger], 10) else panic("the cell is sharp")
  expect ripple.advance([square(0, 2, 2, 500), larger]) is none
  expect ripple.advance([sharp]) is some(first) and first.whole == larger
  expect ripple.advance([square(4, 4, 2, 0)]) is some(second) and second.whole == sharp
  expect ripple.is_finished()
}

fn merges(quantities: [Int; 4], neighbor: Cell) -> Bool {
  parts = [
    square(0, 0, 2, quantities[0]),
    square(2, 0, 2, quantities[1]),
    square(0, 2, 2, quantities[2]),
    square(2, 2, 2, quantities[3]),
  ]
  Merge.of(parts, [neighbor], 10) is not none
}

test "quarters merge only if they're calm, and would stay calm and gentle as one cell" {
  expect merges([100, 100, 90, 100], square(4, 0, 4, 400))
  expect not merges([100, 100, 89, 100], square(4, 0, 4, 390))  // Two quarters differ.
  expect not merges([90, 100, 90, 90], square(4, 0, 2, 89))  // A quarter differs from a neighbor.
  expect not merges([100, 100, 100, 100], square(4, 0, 4, 411))  // The whole would be sharp.
  expect not merges([100, 100, 100, 100], square(4, 4, 1, 25))  // The step would be two levels.
}
