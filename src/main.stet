// Runs one command, and turns any failure into a message and an exit code. The claims here are
// about the whole program.
import cli
import file_details
import io
import system
import ./box_lines
import ./changes
import ./command_line
import ./commands
import ./input
import ./mesh
import ./pager
import ./tree { Sizes }

table Failure | exit_code: u8 {
  refused     | 1
  damaged     | 3
  file_error  | 4
}

const no_end = "the input has no `end` line"

// Once a mesh has been made, its cells change only by the steps that are proved to keep it valid.
claim never uses tree.Tree.replace except [
  mesh.create,
  mesh.Mesh.set_quantity,
  mesh.Mesh.split,
  mesh.Mesh.merge,
]

// A folder's name may pass to another mesh while a command runs. So the only names that are looked
// up are those of the folder, to open it, and of the input to apply or fit. And a command may be
// suspended anywhere, so the only lock that's ever waited for is the folder's, the writers' turn.
claim never uses files except [
  io.Folder.open_or_create,
  io.Folder.open_to_edit,
  io.Folder.open_to_read,
  io.reader_or_stdin,
  file_details.metadata_in,
  io.Folder.exists,
  io.Folder.lock,
  io.Folder.open,
  io.Folder.open_to_write,
  io.Folder.read,
  io.Folder.save,
  io.File.read_exact,
  io.File.resize,
  io.File.size,
  io.File.sync,
  io.File.write_at,
  io.Reader.fill,
  io.Reader.read_line,
  Disk.lock,
  Disk.is_locked,
]

// A lock on a file is always shared, so it keeps nobody out, and it's never given up.
claim before Disk.lock(_, _, _, mode) { mode is :shared }

// The pages may be another mesh's too. So no file is opened to write, or saved, until the command
// has its turn and has then seen that they have no other name.
claim before io.Folder.open_to_write { has_pages_to_itself() }
claim before io.Folder.save { has_pages_to_itself() }
claim before file_details.metadata_in { io.Folder.lock(shared: false) returned _ }

spec fn has_pages_to_itself() -> Bool {
  any file_details.metadata_in(_, name) returned found {
    name == "mesh.pages" and not (found is some(pages) and pages.kind is :file and pages.links > 1)
  }
}

fn main() -> u8 { run(Sizes {}) }

fn run(sizes: Sizes) -> u8 {
  command = command_line.read() catch e { return cli.report(e) }
  commands.perform(command, sizes) catch e {
    return match e {
      pager.Refusal(:no_mesh) => report(:refused, "there's no mesh in that folder")
      pager.Refusal(:already_exists) => report(:refused, "that folder already has a mesh")
      pager.Refusal(:hard_linked) => report(
        :refused,
        "mesh.pages has another hard link, so writing to it could damage another mesh",
      )
      commands.WrongCommit(wrong) =>
        report(:refused, "the mesh is at commit {wrong.found}, not {wrong.expected}")
      input.BadLine(line) => {
        message = "line {line.number}: {line.message}"
        report(:refused, if line.is_cut { "{message}; {no_end}" } else { message })
      }
      input.NoEnd(_) => report(:refused, no_end)
      box_lines.NoField(_) => report(:refused, "the input has no box and no `end` line")
      commands.RectangleOutside(_) => report(:refused, "some of the rectangle is outside the mesh")
      commands.PointOutside(_) => report(:refused, changes.Problem.outside.message)
      pager.Damaged(damage) => report(:damaged, "the mesh is damaged: {damage.what}")
      pager.InDoubt(doubt) =>
        report(:file_error, "the last commit may or may not have been saved: {doubt.cause}")
      io.Error(cause) => report(:file_error, "{cause}")
    }
  }

  0
}

fn report(failure: Failure, message: Str) -> u8 {
  io.report(failure.exit_code, "mesh: {system.unquoted_line(message)}")
}
