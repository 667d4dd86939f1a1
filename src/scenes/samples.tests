// The meshes, inputs and commands that tests of several subjects use.
import server/scenarios { CommandResult, run_command, set_disk_fault }
import ../model { Patch, field_sum }
import ./tool { output, squares_of }

// This touches more pages than the cache holds, so some are written before the commit.
pub const scattered = "add 0 0 5\nadd 15 0 6\nmove 0 0 0 15 2\nset 15 15 9\nadd 7 7 1\nadd 8 8 1\n"

// This reads and rewrites every page of a mesh of 8 by 8 cells.
pub fn add_to_each_cell() -> Text { List.filled_by(64, i => "add {i % 8} {i / 8} 1\n").join("") }

// Makes a staircase down to the first corner, with a sharp cell at its foot whose split has to
// ripple up the steps. The opposite corner is refined and then calmed, so that it can merge.
pub fn prepare_ripple() {
  _ = output("init m --base-level 1 --max-level 6")
  for (side, far_quantity) in [(32, 0), (16, 0), (8, 1010), (4, 1300)] {
    steps = "set 0 0 1000\nset 0 {side} 0\nset {side} 0 0\nset {side} {side} 0"
    _ = output("apply m", input: "{steps}\nset 63 63 {far_quantity}")
    _ = output("adapt m --threshold 999")
  }

  _ = output("apply m", input: "set 2 2 1000\nset 63 63 0")
}

// Leaves that mesh in the middle of its ripple.
pub fn cut_ripple_short() {
  prepare_ripple()
  set_disk_fault(:error_after(6))
  expect run_command("adapt m --threshold 999 --batch 1").exit_code == 4
  set_disk_fault(:ok)
}

// No cell is sharp or uneven by this threshold.
pub const load_only = "fit m --threshold 9223372036854775807"

// This field has ripples, and makes the mesh of `prepare_ripple` both split and merge.
const patches: List<Patch> = [
  Patch { x: 30, y: 20, width: 5, height: 9, density: 12 },
  Patch { x: 0, y: 24, width: 64, height: 2, density: 1 },
]

pub fn lines_of_patches() -> Text {
  patches.map(it => "box {it.x} {it.y} {it.width} {it.height} {it.density}\n").join("")
}

pub fn holds_patches(exported: Str) -> Bool {
  squares_of(exported).all(square => square.quantity == field_sum(patches, square))
}

pub const fit_in_small_commits = "fit m field --threshold 150 --batch 8"

pub type Write = init | apply | adapt | fit

pub fn run_write(write: Write, folder: Str) -> CommandResult {
  match write {
    :init => run_command("init {folder} --base-level 2 --max-level 3 --total 6400")
    :apply => run_command("apply {folder}", input: "add 0 0 500")
    :adapt => run_command("adapt {folder} --threshold 30")
    :fit => run_command("fit {folder} --threshold 30", input: "box 1 1 2 3 20")
  }
}
