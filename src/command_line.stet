// The commands and their options. The comments on these types are the text of `--help`.
import cli
import system
import ./cell { Level, Quantity }
import ./export
import ./rectangle { Rectangle }
import ./rules { Threshold }
import ./steps { Batch }

// Keeps a mesh of nested squares in a folder, and refines it where its values change sharply.
pub type Command =
  | init(folder: cli.File, Init)  // make a new mesh, as an even grid
  // set, add or move quantities, all or nothing
  | apply(folder: cli.File, changes: cli.File?, Apply)
  | adapt(folder: cli.File, Adapt)  // split sharp cells, and merge calm ones
  // load a field of boxes, and split and merge cells to suit it
  | fit(folder: cli.File, field: cli.File?, Fit)
  | cell(folder: cli.File, x: Int, y: Int)  // print the cell at a point
  | export(folder: cli.File, Export)        // print every cell
  | status(folder: cli.File)                // print the mesh's levels, size and total
  | check(folder: cli.File)                 // read the whole mesh, and check its rules

pub data Init {
  base_level: Level,    // start with 2^N cells along each side, and never merge these
  max_level: Level,     // let cells get as small as 1/2^N of the side
  total: Quantity = 0,  // share this quantity evenly among the cells
} where base_level <= max_level, "--base-level is above --max-level"

pub type CommitNumber = Int where it >= 0

pub data Apply {
  if_commit: CommitNumber?,  // refuse unless this is the count of commits in `status`
  require_end: Bool,         // refuse input that has no `end` line
}

pub data Adapt {
  threshold: Threshold,  // a cell is sharp if it's more than this away from a neighbor
  batch: Batch = 64,     // commit after this many steps
  within: Rectangle?,    // split and merge only cells that share a square with this rectangle
}

pub data Fit {
  threshold: Threshold,      // split a cell if it's sharp, or its quarters differ by more than this
  batch: Batch = 64,         // commit after this many steps
  if_commit: CommitNumber?,  // refuse unless this is the count of commits in `status`
  require_end: Bool,         // refuse input that has no `end` line
}

pub data Export {
  format: export.Format = :csv,  // a table or a picture
}

pub Command is cli.Cli
Adapt is cli.Cli { within as "--within X,Y,W,H" }
Export is cli.Cli { format as "--format" }

pub fn read() -> Command {
  command = cli.read<Command>("mesh", reject_repeats: true)

  // That lets a flag be repeated. Whatever follows `--` is an operand.
  var flags = Set<Text>()
  for word in Env.args() {
    if word == "--" { break }
    if word.starts_with("--") and not flags.add("{word}") {
      fail cli.invalid("mesh", "{system.unquoted_line(word)} was given twice")
    }
  }

  command
}
