// Dots, which are boxes of 1 by 1, and their sum over any cell's square. A square is one stretch of
// the curve, so that takes two searches, however the dots lie.
import ./cell { Cell, Quantity }
import ./curve { Position, starts_square }

// `totals[i]` is the sum of the amounts at the first i positions, which are in order.
pub type Dots { positions: List<Position>, totals: List<Quantity> }

// The amounts have to add up to a Quantity.
pub fn Dots.new(take amounts: Map<Position, Quantity>) -> Dots {
  var entries = (take amounts).entry_list()
  entries.sort_by_int(entry => entry.key)

  var totals: List<Quantity> = [0]
  for i, entry in entries { totals.push(totals[i] + entry.value) }
  Dots { positions: entries.map(entry => entry.key), totals }
}

pub fn Dots.sum_over(self, square: Cell) -> Int {
  require starts_square(curve.position(square.x, square.y), square.side.trailing_zeros())

  (start, area) = (curve.position(square.x, square.y), square.side * square.side)
  first = @positions.partition_point(at => at < start)

  // No position is listed twice, so a small square takes a short search.
  count = @positions[first..].first_items(area).partition_point(at => at < start + area)
  @totals[first + count] - @totals[first]
}
