import random
import ./model { Patch, Square, field_sum, random_patch, random_point }

pub fn field_of(patches: [Patch]) -> Field {
  var boxes = Boxes.new()
  for patch in patches {
    (right, bottom) = (patch.x + patch.width, patch.y + patch.height)
    expect boxes.add(Box { left: patch.x, top: patch.y, right, bottom, density: patch.density })
  }

  Field.new(boxes)
}

fn expect_sum(field: Field, patches: [Patch], x: Int, y: Int, side: Int) {
  expect field.sum_over(Cell { x, y, side, quantity: 0 })
    == field_sum(patches, Square { x, y, side, quantity: 0 })
}

test "a square's sum is that of its overlap with each box, up to the largest total" (seed: u64) {
  var rng = random.new(seed)
  level = [0, 2, 4, 7, 31][rng.below(5)]
  count = [0, 1, 2, 9, 150][rng.below(5)]
  patches = List.filled_by(count, _ => random_patch(edit rng, 1 << level, Int.max_value() / count))
  field = field_of(patches)
  for _ in 0..100 {
    side = 1 << rng.below(level + 1)
    (x, y) = random_point(edit rng, 1 << level)
    expect_sum(field, patches, x - x % side, y - y % side, side)
  }

  for patch in patches {
    expect_sum(field, patches, patch.x, patch.y, 1)
    expect_sum(field, patches, patch.x + patch.width - 1, patch.y + patch.height - 1, 1)
  }
}

test "a picture's pixels come back, wherever it is" {
  offset = each(0, 5, (1 << 31) - 12)
  pixels = List.filled_by(144, i => {
    Patch { x: offset + i % 12, y: offset + i / 12, width: 1, height: 1, density: i * i % 17 }
  })

  field = field_of(pixels)
  for pixel in pixels { expect_sum(field, pixels, pixel.x, pixel.y, 1) }
  expect_sum(field, pixels, 0, 0, 1 << 31)
}

test "dots add up with each other and with larger boxes, in every square of every size" (
  seed: u64,
) {
  var rng = random.new(seed)
  offset = [0, 16, (1 << 31) - 16][rng.below(3)]
  patches = List.filled_by(rng.below(400), i => {
    patch = random_patch(edit rng, 16, Int.max_value() / 400)
    (width, height) = if i % 20 == 19 { (patch.width, patch.height) } else { (1, 1) }
    Patch { ..patch, x: offset + patch.x, y: offset + patch.y, width, height }
  })

  field = field_of(patches)
  for side in [1, 2, 4, 8, 16] {
    for x in offset..offset + 16 by side {
      for y in offset..offset + 16 by side { expect_sum(field, patches, x, y, side) }
    }
  }

  expect_sum(field, patches, 0, 0, 1 << 31)
}

test "the largest total fits in the farthest point, and nothing more does" {
  far = 1 << 31
  var boxes = Boxes.new()
  expect not boxes.add(Box { left: 0, top: 0, right: far, bottom: far, density: 2 })

  dot = Box { left: far - 1, top: far - 1, right: far, bottom: far, density: Int.max_value() }
  expect boxes.add(dot) and boxes.add(Box { ..dot, density: 0 })
  expect not boxes.add(Box { ..dot, density: 1 })

  field = Field.new(boxes)
  expect field.sum_over(Cell { x: 0, y: 0, side: far, quantity: 0 }) == Int.max_value()
  expect field.sum_over(Cell { x: far - 1, y: far - 1, side: 1, quantity: 0 }) == Int.max_value()
}
