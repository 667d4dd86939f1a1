// The command that drives the engine.
import cli
import file_details
import io
import system
import ./adapt { Adapter }
import ./audit
import ./box_lines
import ./cell { Level, Quantity }
import ./changes
import ./curve
import ./export
import ./fit { Fitter }
import ./input { Input }
import ./mesh { Levels }
import ./pager
import ./rectangle { Rectangle }
import ./rules { Threshold }
import ./steps { Batch, Tally }
import ./tree { Sizes }

// Keeps a mesh of nested squares in a folder, and refines it where its values change sharply.
type Command =
  | init(folder: cli.File, Init)  // make a new mesh, as an even grid
  // set, add or move quantities, all or nothing
  | apply(folder: cli.File, changes: cli.File?, Apply)
  | adapt(folder: cli.File, Adapt)  // split sharp cells, and merge calm ones
  // load a field of boxes, and split and merge cells to suit it
  | fit(folder: cli.File, field: cli.File?, Fit)
  | cell(folder: cli.File, x: Int, y: Int)  // print the cell at a point
  | export(folder: cli.File, Export)        // print every cell
  | status(folder: cli.File)                // print the mesh's levels, size and total
  | check(folder: cli.File)                 // read the whole mesh, and check its rules

data Init {
  base_level: Level,    // start with 2^N cells along each side, and never merge these
  max_level: Level,     // let cells get as small as 1/2^N of the side
  total: Quantity = 0,  // share this quantity evenly among the cells
} where base_level <= max_level, "--base-level is above --max-level"

type CommitNumber = Int where it >= 0

data Apply {
  if_commit: CommitNumber?,  // refuse unless this is the count of commits in `status`
  require_end: Bool,         // refuse input that has no `end` line
}

data Adapt {
  threshold: Threshold,  // a cell is sharp if it's more than this away from a neighbor
  batch: Batch = 64,     // commit after this many steps
  within: Rectangle?,    // split and merge only cells that share a square with this rectangle
}

data Fit {
  threshold: Threshold,      // split a cell if it's sharp, or its quarters differ by more than this
  batch: Batch = 64,         // commit after this many steps
  if_commit: CommitNumber?,  // refuse unless this is the count of commits in `status`
  require_end: Bool,         // refuse input that has no `end` line
}

data Export {
  format: export.Format = :csv,  // a table or a picture
}

Command is cli.Cli
Adapt is cli.Cli { within as "--within X,Y,W,H" }
Export is cli.Cli { format as "--format" }

table Failure | exit_code: u8 {
  refused     | 1
  damaged     | 3
  file_error  | 4
}

data RectangleOutside {}
data WrongCommit { found: CommitNumber, expected: CommitNumber }

const no_end = "the input has no `end` line"

// Once a mesh has been made, its cells change only by the steps that are proved to keep it valid.
claim never uses tree.Tree.replace except [
  mesh.create,
  mesh.Mesh.set_quantity,
  mesh.Mesh.split,
  mesh.Mesh.merge,
]

// A folder's name may pass to another mesh while a command runs. So the only names that are looked
// up are those of the folder, to open it, and of the input to apply or fit. And a command may be
// suspended anywhere, so the only lock that's ever waited for is the folder's, the writers' turn.
claim never uses files except [
  io.Folder.open_or_create,
  io.Folder.open_to_edit,
  io.Folder.open_to_read,
  io.reader_or_stdin,
  file_details.metadata_in,
  io.Folder.exists,
  io.Folder.lock,
  io.Folder.open,
  io.Folder.open_to_write,
  io.Folder.read,
  io.Folder.save,
  io.File.read_exact,
  io.File.resize,
  io.File.size,
  io.File.sync,
  io.File.write_at,
  io.Reader.fill,
  io.Reader.read_line,
  Disk.lock,
  Disk.is_locked,
]

// A lock on a file is always shared, so it keeps nobody out, and it's never given up.
claim before Disk.lock(_, _, _, mode) { mode is :shared }

// The pages may be another mesh's too. So no file is opened to write, or saved, until the command
// has its turn and has then seen that they have no other name.
claim before io.Folder.open_to_write { has_pages_to_itself() }
claim before io.Folder.save { has_pages_to_itself() }
claim before file_details.metadata_in { io.Folder.lock(shared: false) returned _ }

spec fn has_pages_to_itself() -> Bool {
  any file_details.metadata_in(_, name) returned found {
    name == "mesh.pages" and not (found is some(pages) and pages.kind is :file and pages.links > 1)
  }
}

fn main() -> u8 { run(Sizes {}) }

fn run(sizes: Sizes) -> u8 {
  command = read_command() catch e { return cli.report(e) }
  perform(command, sizes) catch e {
    return match e {
      pager.Refusal(:no_mesh) => report(:refused, "there's no mesh in that folder")
      pager.Refusal(:already_exists) => report(:refused, "that folder already has a mesh")
      pager.Refusal(:hard_linked) => report(
        :refused,
        "mesh.pages has another hard link, so writing to it could damage another mesh",
      )
      WrongCommit(wrong) =>
        report(:refused, "the mesh is at commit {wrong.found}, not {wrong.expected}")
      input.BadLine(line) => {
        message = "line {line.number}: {line.message}"
        report(:refused, if line.is_cut { "{message}; {no_end}" } else { message })
      }
      input.NoEnd(_) => report(:refused, no_end)
      box_lines.NoField(_) => report(:refused, "the input has no box and no `end` line")
      RectangleOutside(_) => report(:refused, "some of the rectangle is outside the mesh")
      changes.Problem(problem) => report(:refused, problem.message)
      pager.Damaged(damage) => report(:damaged, "the mesh is damaged: {damage.what}")
      pager.InDoubt(doubt) =>
        report(:file_error, "the last commit may or may not have been saved: {doubt.cause}")
      io.Error(cause) => report(:file_error, "{cause}")
    }
  }

  0
}

fn read_command() -> Command {
  command = cli.read<Command>("mesh", reject_repeats: true)

  // That lets a flag be repeated. Whatever follows `--` is an operand.
  var flags = Set<Text>()
  for word in Env.args() {
    if word == "--" { break }
    if word.starts_with("--") and not flags.add("{word}") {
      fail cli.invalid("mesh", "{system.unquoted_line(word)} was given twice")
    }
  }

  command
}

fn report(failure: Failure, message: Str) -> u8 {
  io.report(failure.exit_code, "mesh: {system.unquoted_line(message)}")
}

// Unlike `Console.print`, this fails if the lines can't be written.
fn print(lines: [Text]) {
  io.with_stdout(add => for line in lines { add("{line}\n") })
}

fn perform(command: Command, sizes: Sizes) {
  // The folder is opened just once. `open_or_create` counts as an `open_to_edit`.
  claim io.Folder.open_to_edit.calls.size + io.Folder.open_to_read.calls.size <= 1

  // A command that only reads never waits for a turn, opens nothing to write, and saves nothing.
  claim if command is :cell(_, _, _) | :export(_, _) | :status(_) | :check(_) {
    io.Folder.lock never called
      and io.Folder.open_to_edit never called
      and io.Folder.open_to_write never called
      and io.Folder.save never called
  }

  match command {
    :init(folder, options) => init(folder.path(), options, sizes)
    :apply(folder, file, options) => apply(folder.path(), file?.path(), options, sizes)
    :adapt(folder, options) => adapt_fully(folder.path(), options, sizes)
    :fit(folder, file, options) => fit_fully(folder.path(), file?.path(), options, sizes)
    :cell(folder, x, y) => print_cell(folder.path(), x, y, sizes)
    :export(folder, options) => print_cells(folder.path(), options.format, sizes)
    :status(folder) => print_status(folder.path(), sizes)
    :check(folder) => check(folder.path(), sizes)
  }
}

fn init(folder: Path, options: Init, sizes: Sizes) {
  levels = Levels { base: options.base_level, max: options.max_level }
  mesh.create(folder, levels, options.total, sizes)
}

fn apply(folder: Path, file: Path?, options: Apply, sizes: Sizes) {
  // It commits only once all of the input has been read and no line refused, and doesn't succeed
  // without that.
  claim before mesh.Mesh.commit(_, _) { input.has_read_all() and changes.apply_line never failed }
  claim if succeeds { mesh.Mesh.commit returned _ }

  // If it's asked to, it commits only input that was whole enough to have its closing line.
  claim before mesh.Mesh.commit(_, _) { not options.require_end or input.has_read_end() }

  // What it commits is built on the commit that was asked for. The mesh is opened only once, so
  // that's in the same turn.
  claim before mesh.Mesh.commit(_, _) { has_opened_at(options.if_commit) }
  claim mesh.open_to_write.calls.size <= 1

  var (target, lines) = open_with_input(folder, file, options.if_commit, options.require_end, sizes)
  changes.apply_all(edit target, edit lines)
  target.commit()
}

// The input is opened before the wait for a turn, and the commit is judged before any line is read.
fn open_with_input(
  folder: Path,
  file: Path?,
  if_commit: CommitNumber?,
  require_end: Bool,
  sizes: Sizes,
) -> (mesh.Mesh, Input) {
  lines = input.open(file, require_end)
  target = mesh.open_to_write(folder, sizes)
  if if_commit is some(expected) and expected != target.commit_number() {
    fail WrongCommit { found: target.commit_number(), expected }
  }

  (target, lines)
}

spec fn has_opened_at(if_commit: CommitNumber?) -> Bool {
  any mesh.open_to_write(_, _) returned opened {
    if_commit is none or if_commit == opened.commit_number()
  }
}

fn adapt_fully(folder: Path, options: Adapt, sizes: Sizes) {
  // Every step is decided by the threshold that was asked for, and no quantity is set.
  claim before mesh.Mesh.split(_, split) { split.reason.threshold == options.threshold }
  claim before mesh.Mesh.merge(_, merge) { merge.threshold == options.threshold }
  claim never uses mesh.Mesh.set_quantity
  claim before mesh.Mesh.split(_, split) { adapt.uses_no_field(split) }

  // No cell outside the rectangle is replaced, and none is the reason for a split.
  claim before mesh.Mesh.split(_, split) { adapt.splits_inside(split, options.within) }
  claim before mesh.Mesh.merge(_, merge) { adapt.merges_inside(merge, options.within) }

  // Nothing is committed unless all of the rectangle is in the mesh.
  claim before mesh.Mesh.commit(_, _) {
    any mesh.open_to_write(_, _) returned opened {
      if options.within is some(part) { part.fits_in(opened.width()) } else { true }
    }
  }

  var target = mesh.open_to_write(folder, sizes)
  if options.within is some(part) and not part.fits_in(target.width()) { fail RectangleOutside {} }

  var adapter = Adapter.new(edit target, options.threshold, options.within)
  while adapter.commit_batch(edit target, options.batch) {}
  print_tally(adapter.tally)
}

fn fit_fully(folder: Path, file: Path?, options: Fit, sizes: Sizes) {
  // It reads its input by the same rules as apply, before the first of its commits.
  claim before mesh.Mesh.commit(_, _) { input.has_read_all() and box_lines.add_line never failed }
  claim before mesh.Mesh.commit(_, _) { not options.require_end or input.has_read_end() }
  claim before mesh.Mesh.commit(_, _) { has_opened_at(options.if_commit) }
  claim mesh.open_to_write.calls.size <= 1

  // Whatever the options, it commits only if it has accepted more than blank lines and comments.
  claim before mesh.Mesh.commit(_, _) { input.has_read_content() }

  // Every step is decided by the threshold that was asked for, and no commit records a ripple.
  claim before mesh.Mesh.split(_, split) { split.reason.threshold == options.threshold }
  claim before mesh.Mesh.merge(_, merge) { merge.threshold == options.threshold }
  claim before mesh.Mesh.commit(_, ripple_start) { ripple_start is none }

  var (target, lines) = open_with_input(folder, file, options.if_commit, options.require_end, sizes)
  field = box_lines.read_field(edit lines, target.width())
  var fitter = Fitter.start(edit target, field, options.threshold)
  while fitter.commit_batch(edit target, options.batch) {}
  print_tally(fitter.tally)
}

fn print_tally(tally: Tally) {
  print([
    "splits for the threshold {tally.threshold_splits}",
    "splits for the size rule {tally.size_rule_splits}",
    "merges {tally.merges}",
    "commits {tally.commits}",
  ])
}

fn print_cell(folder: Path, x: Int, y: Int, sizes: Sizes) {
  var source = mesh.open_to_read(folder, sizes)
  cell = source.find(x, y) else fail changes.Problem.outside
  print([export.csv_of_cell(cell, source.summary.levels)])
}

fn print_cells(folder: Path, format: export.Format, sizes: Sizes) {
  var source = mesh.open_to_read(folder, sizes)
  io.with_stdout(add => export.write(edit source, format, add))
}

fn print_status(folder: Path, sizes: Sizes) {
  source = mesh.open_to_read(folder, sizes)
  summary = source.summary
  var lines: List<Text> = [
    "width {summary.levels.width()}",
    "levels {summary.levels.base} to {summary.levels.max}",
    "cells {summary.cell_count}",
    "total {summary.total}",
    "commits {source.commit_number()}",
  ]

  if summary.ripple_start is some(at) {
    (x, y) = curve.point(at)
    lines.push("unfinished ripple from {x} {y}")
  }

  print(lines)
}

fn check(folder: Path, sizes: Sizes) {
  var source = mesh.open_to_read(folder, sizes)
  audit.check(edit source)
  print(["ok"])
}
