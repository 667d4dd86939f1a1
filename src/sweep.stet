// One pass along the curve, which first goes back to any place that has changed behind it.
import sorted { SortedSet }
import ./cell { Cell }
import ./curve { Position }
import ./mesh { Mesh, start_of }

pub type Sweep {
  reached: Int = 0,
  behind: SortedSet<Position> = SortedSet.new(),
  max_behind: Size? = none,
}

pub fn Sweep.new() -> Sweep { Sweep {} }

// If there are more places to go back to than this, it forgets the last, and passes again from
// there.
pub fn Sweep.keeping(max_behind: Size) -> Sweep { Sweep { max_behind } }

pub fn Sweep.next(edit self, edit target: Mesh) -> Cell? {
  claim target.is_only_read_since(old target)
  claim if succeeds and result is some(cell) { target.known.has(cell) }

  if @behind.pop_first() is some(at) { return target.cell_on_curve(at) }
  if @reached == target.summary.levels.curve_length() { return none }

  cell = target.cell_on_curve(@reached)
  @reached = start_of(cell) + cell.side * cell.side
  cell
}

pub fn Sweep.revisit(edit self, at: Position) {
  if at < @reached { _ = @behind.add(at) }
  if @max_behind is some(most) and @behind.size() > most and @behind.pop_last() is some(last) {
    @reached = last
  }
}
