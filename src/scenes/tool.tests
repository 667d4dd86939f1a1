// Runs the whole command on a simulated machine, and looks at what it leaves. The other files in
// this folder test it in that way, each on one subject. Most keep their mesh in the folder m.
import io
import server/scenarios { CommandResult, main_host, read_file_bytes, run_command, write_file }
import ../main { main_with_small_pages }
import ../model { Square }

pub fn with_tool(scene: fn()) {
  scenarios.run(main_with_small_pages, autostart: false, scene)
}

// Runs a command that has to succeed, and returns what it printed.
pub fn output(arguments: Str, input: Str = "") -> Text {
  result = run_command(arguments, input: input)
  expect result.exit_code == 0 and result.stderr == ""
  result.stdout
}

pub fn refusal(message: Str) -> CommandResult {
  CommandResult { exit_code: 1, stderr: "mesh: {message}\n" }
}

pub const no_end = "the input has no `end` line"
pub const no_field = "the input has no box and no `end` line"

pub fn csv(rows: [Text]) -> Text { "x,y,side,level,quantity\n" + rows.join("\n") + "\n" }

// The rows have blank space between them.
pub fn csv_of_words(rows: Str) -> Text { csv(rows.words().map(row => "{row}")) }

pub fn tally(sharp: Int, rippled: Int, merges: Int, commits: Int) -> Text {
  "splits for the threshold {sharp}\nsplits for the size rule {rippled}\n"
    + "merges {merges}\ncommits {commits}\n"
}

// Together, these commands print all that there is to know of the mesh m.
pub const whole_mesh: List<Text> = ["status m", "export m"]

pub fn snapshot() -> List<Text> { whole_mesh.map(command => output(command)) }

pub fn total_line(folder: Str) -> Text { output("status {folder}").lines()[3] }

pub fn has_unfinished_ripple() -> Bool { output("status m").contains("unfinished") }

pub fn squares_of(exported: Str) -> List<Square> {
  exported.lines()[1..].map(row => {
    numbers = row.split(',').map(word => word.to_int() else panic("it's a number"))
    Square { x: numbers[0], y: numbers[1], side: numbers[2], quantity: numbers[4] }
  })
}

pub const mesh_files: List<Text> = ["mesh.head", "mesh.pages"]

pub fn contents_of(path: Str) -> List<u8> {
  read_file_bytes(path) else panic("init made this file")
}

pub fn files_of(folder: Str) -> List<List<u8>?> {
  mesh_files.map(name => read_file_bytes("{folder}/{name}"))
}

pub fn copy_mesh(from: Str, to: Str) {
  for name in mesh_files { write_file("{to}/{name}", contents_of("{from}/{name}")) }
}

// Does something to the machine's files that no command of the tool would.
pub fn change_files(change: concurrent fn() fails io.Error) {
  main_host().run_function(() => change() catch _ { panic("the disk works") })
}

pub fn remove_mesh(folder: Path) { change_files(() => io.remove_tree(folder)) }
