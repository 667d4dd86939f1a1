// Puts a model's squares on disk behind the engine's back, whatever the rules say of them.
import bytes
import ./cell { Cell }
import ./curve
import ./mesh { Levels, Mesh, Summary }
import ./model { Square }
import ./page { Run }
import ./tree { Sizes }

// With these sizes, a few dozen cells make a tree of several levels.
pub const tiny = Sizes { leaf: 8, branch: 8, cache_pages: 12 }

pub fn quarters(run: Run) -> List<Run> {
  length = (run.end() - run.start) / 4
  List.filled_by(4, i => Run { ..run, start: run.start + i * length, scale: run.scale - 1 })
}

// Makes a mesh in the folder m. The squares have to cover its area.
pub fn create(levels: Levels, squares: [Square]) {
  var forged = tree.create("m", Run { start: 0, scale: levels.max, quantity: 0 }, tiny)
  for square in squares {
    start = curve.position(square.x, square.y)
    var run = forged.find(start)
    while (1 << run.scale) > square.side {
      forged.replace([run], quarters(run))
      run = forged.find(start)
    }

    forged.replace([run], [Run { ..run, quantity: square.quantity }])
  }

  total = squares.sum(square => square.quantity)
  forged.commit(bytes.encode(Summary { levels, cell_count: squares.size, total }))
}

pub fn square_of(cell: Cell) -> Square {
  Square { x: cell.x, y: cell.y, side: cell.side, quantity: cell.quantity }
}

pub fn committed_squares() -> List<Square> {
  var source: Mesh = mesh.open_to_read("m", tiny), squares = List<Square>()
  source.each_cell(cell => squares.push(square_of(cell)))
  squares
}
