// What each command does, and in what order it locks, reads and commits.
import io
import ./adapt { Adapter }
import ./audit
import ./box_lines
import ./changes
import ./command_line { Adapt, Apply, Command, CommitNumber, Fit, Init }
import ./curve
import ./export
import ./fit { Fitter }
import ./input { Input }
import ./mesh { Levels }
import ./steps { Tally }
import ./tree { Sizes }

pub data PointOutside {}
pub data RectangleOutside {}
pub data WrongCommit { found: CommitNumber, expected: CommitNumber }

pub fn perform(command: Command, sizes: Sizes) {
  claim opens_one_folder()

  // A command that only reads never waits for a turn, opens nothing to write, and saves nothing.
  claim if command is :cell(_, _, _) | :export(_, _) | :status(_) | :check(_) {
    io.Folder.lock never called
      and io.Folder.open_to_edit never called
      and io.Folder.open_to_write never called
      and io.Folder.save never called
  }

  match command {
    :init(folder, options) => init(folder.path(), options, sizes)
    :apply(folder, file, options) => apply(folder.path(), file?.path(), options, sizes)
    :adapt(folder, options) => adapt_fully(folder.path(), options, sizes)
    :fit(folder, file, options) => fit_fully(folder.path(), file?.path(), options, sizes)
    :cell(folder, x, y) => print_cell(folder.path(), x, y, sizes)
    :export(folder, options) => print_cells(folder.path(), options.format, sizes)
    :status(folder) => print_status(folder.path(), sizes)
    :check(folder) => check(folder.path(), sizes)
  }
}

// The folder is opened just once. `open_or_create` counts as an `open_to_edit`.
spec fn opens_one_folder() -> Bool {
  io.Folder.open_to_edit.calls.size + io.Folder.open_to_read.calls.size <= 1
}

fn init(folder: Path, options: Init, sizes: Sizes) {
  levels = Levels { base: options.base_level, max: options.max_level }
  mesh.create(folder, levels, options.total, sizes)
}

fn apply(folder: Path, file: Path?, options: Apply, sizes: Sizes) {
  // It commits only once all of the input has been read and no line refused, and doesn't succeed
  // without that.
  claim before mesh.Mesh.commit(_, _) { input.has_read_all() and changes.apply_line never failed }
  claim if succeeds { mesh.Mesh.commit returned _ }

  // If it's asked to, it commits only input that was whole enough to have its closing line.
  claim before mesh.Mesh.commit(_, _) { not options.require_end or input.has_read_end() }

  // What it commits is built on the commit that was asked for. The mesh is opened only once, so
  // that's in the same turn.
  claim before mesh.Mesh.commit(_, _) { has_opened_at(options.if_commit) }
  claim mesh.open_to_write.calls.size <= 1
  claim opens_one_folder()

  var (target, lines) = open_with_input(folder, file, options.if_commit, options.require_end, sizes)
  changes.apply_all(edit target, edit lines)
  target.commit()
}

// The input is opened before the wait for a turn, and the commit is judged before any line is read.
fn open_with_input(
  folder: Path,
  file: Path?,
  if_commit: CommitNumber?,
  require_end: Bool,
  sizes: Sizes,
) -> (mesh.Mesh, Input) {
  lines = input.open(file, require_end)
  target = mesh.open_to_write(folder, sizes)
  if if_commit is some(expected) and expected != target.commit_number() {
    fail WrongCommit { found: target.commit_number(), expected }
  }

  (target, lines)
}

spec fn has_opened_at(if_commit: CommitNumber?) -> Bool {
  any mesh.open_to_write(_, _) returned opened {
    if_commit is none or if_commit == opened.commit_number()
  }
}

fn adapt_fully(folder: Path, options: Adapt, sizes: Sizes) {
  // Every step is decided by the threshold that was asked for, and no quantity is set.
  claim before mesh.Mesh.split(_, split) { split.reason.threshold == options.threshold }
  claim before mesh.Mesh.merge(_, merge) { merge.threshold == options.threshold }
  claim never uses mesh.Mesh.set_quantity
  claim before mesh.Mesh.split(_, split) { adapt.uses_no_field(split) }

  // No cell outside the rectangle is replaced, and none is the reason for a split.
  claim before mesh.Mesh.split(_, split) { adapt.splits_inside(split, options.within) }
  claim before mesh.Mesh.merge(_, merge) { adapt.merges_inside(merge, options.within) }

  // Nothing is committed unless all of the rectangle is in the mesh.
  claim before mesh.Mesh.commit(_, _) {
    any mesh.open_to_write(_, _) returned opened {
      if options.within is some(part) { part.fits_in(opened.width()) } else { true }
    }
  }

  var target = mesh.open_to_write(folder, sizes)
  if options.within is some(part) and not part.fits_in(target.width()) { fail RectangleOutside {} }

  var adapter = Adapter.new(edit target, options.threshold, options.within)
  while adapter.commit_batch(edit target, options.batch) {}
  print_tally(adapter.tally)
}

fn fit_fully(folder: Path, file: Path?, options: Fit, sizes: Sizes) {
  // It reads its input by the same rules as apply, before the first of its commits.
  claim before mesh.Mesh.commit(_, _) { input.has_read_all() and box_lines.add_line never failed }
  claim before mesh.Mesh.commit(_, _) { not options.require_end or input.has_read_end() }
  claim before mesh.Mesh.commit(_, _) { has_opened_at(options.if_commit) }
  claim mesh.open_to_write.calls.size <= 1
  claim opens_one_folder()

  // Whatever the options, it commits only if it has accepted more than blank lines and comments.
  claim before mesh.Mesh.commit(_, _) { input.has_read_content() }

  // Every step is decided by the threshold that was asked for, and no commit records a ripple.
  claim before mesh.Mesh.split(_, split) { split.reason.threshold == options.threshold }
  claim before mesh.Mesh.merge(_, merge) { merge.threshold == options.threshold }
  claim before mesh.Mesh.commit(_, ripple_start) { ripple_start is none }

  var (target, lines) = open_with_input(folder, file, options.if_commit, options.require_end, sizes)
  field = box_lines.read_field(edit lines, target.width())
  var fitter = Fitter.start(edit target, field, options.threshold)
  while fitter.commit_batch(edit target, options.batch) {}
  print_tally(fitter.tally)
}

fn print_tally(tally: Tally) {
  print([
    "splits for the threshold {tally.threshold_splits}",
    "splits for the size rule {tally.size_rule_splits}",
    "merges {tally.merges}",
    "commits {tally.commits}",
  ])
}

fn print_cell(folder: Path, x: Int, y: Int, sizes: Sizes) {
  var source = mesh.open_to_read(folder, sizes)
  cell = source.find(x, y) else fail PointOutside {}
  print([export.csv_of_cell(cell, source.summary.levels)])
}

fn print_cells(folder: Path, format: export.Format, sizes: Sizes) {
  var source = mesh.open_to_read(folder, sizes)
  io.with_stdout(add => export.write(edit source, format, add))
}

fn print_status(folder: Path, sizes: Sizes) {
  source = mesh.open_to_read(folder, sizes)
  summary = source.summary
  var lines: List<Text> = [
    "width {summary.levels.width()}",
    "levels {summary.levels.base} to {summary.levels.max}",
    "cells {summary.cell_count}",
    "total {summary.total}",
    "commits {source.commit_number()}",
  ]

  if summary.ripple_start is some(at) {
    (x, y) = curve.point(at)
    lines.push("unfinished ripple from {x} {y}")
  }

  print(lines)
}

fn check(folder: Path, sizes: Sizes) {
  var source = mesh.open_to_read(folder, sizes)
  audit.check(edit source)
  print(["ok"])
}

// Unlike `Console.print`, this fails if the lines can't be written.
fn print(lines: [Text]) {
  io.with_stdout(add => for line in lines { add("{line}\n") })
}
