// The Z-order (Morton) curve. A position on it interleaves the bits of x and y, so every cell of a
// mesh is one unbroken stretch of it, and a cell's four quarters follow one another.
import ./cell { Coordinate, Level, deepest_level }

pub const length = 1 << (2 * deepest_level)
pub type Position = Int where 0 <= it < length

pub fn position(x: Coordinate, y: Coordinate) -> Position {
  Int(spread(u64(x)) | (spread(u64(y)) << 1))
}

pub fn point(at: Position) -> (Coordinate, Coordinate) {
  (Int(gather(u64(at))), Int(gather(u64(at) >> 1)))
}

// The curve visits every point once.
pub proof fn visits_each_point_once(x: Coordinate, y: Coordinate, at: Position) {
  claim point(position(x, y)) == (x, y)
  claim position(point(at).0, point(at).1) == at
}

// Only a stretch that starts at a multiple of its length fills a square.
pub fn starts_square(start: Position, scale: Level) -> Bool {
  (start & ((1 << (2 * scale)) - 1)) == 0
}

// Such a stretch has all of that square's points, and no others.
pub proof fn stretch_fills_square(start: Position, scale: Level, at: Position) {
  require starts_square(start, scale)
  claim (start <= at < start + (1 << (2 * scale)))
    == (0 <= point(at).0 - point(start).0 < (1 << scale)
      and 0 <= point(at).1 - point(start).1 < (1 << scale))
  claim max(point(start).0, point(start).1) + (1 << scale) <= 1 << deepest_level by bits

  (x, y) = point(at)
  (left, top) = point(start)
  prove (start <= at < start + (1 << (2 * scale)))
    == ((at >> (2 * scale)) == (start >> (2 * scale))) by bits
  prove ((at >> (2 * scale)) == (start >> (2 * scale)))
    == ((x >> scale) == (left >> scale) and (y >> scale) == (top >> scale)) by bits
  prove ((x >> scale) == (left >> scale)) == (0 <= x - left < (1 << scale)) by bits
  prove ((y >> scale) == (top >> scale)) == (0 <= y - top < (1 << scale)) by bits
}

// Moves bit i to bit 2i.
fn spread(bits: u64) -> u64 {
  var n = bits
  n = (n | (n <<% 16)) & 0x0000_ffff_0000_ffff
  n = (n | (n <<% 8)) & 0x00ff_00ff_00ff_00ff
  n = (n | (n <<% 4)) & 0x0f0f_0f0f_0f0f_0f0f
  n = (n | (n <<% 2)) & 0x3333_3333_3333_3333
  (n | (n <<% 1)) & 0x5555_5555_5555_5555
}

// Moves bit 2i to bit i, and drops the odd bits.
fn gather(bits: u64) -> u64 {
  var n = bits & 0x5555_5555_5555_5555
  n = (n | (n >> 1)) & 0x3333_3333_3333_3333
  n = (n | (n >> 2)) & 0x0f0f_0f0f_0f0f_0f0f
  n = (n | (n >> 4)) & 0x00ff_00ff_00ff_00ff
  n = (n | (n >> 8)) & 0x0000_ffff_0000_ffff
  (n | (n >> 16)) & 0x0000_0000_ffff_ffff
}

test position {
  0, 0                     => 0
  1, 0                     => 1
  0, 1                     => 2
  1, 1                     => 3
  2, 0                     => 4
  5, 3                     => 27
  0x7fff_ffff, 0x7fff_ffff => 0x3fff_ffff_ffff_ffff
}
