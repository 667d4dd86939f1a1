// These tests run the whole command on a simulated machine.
import file_details
import sim
import server/scenarios {
  CommandResult, check_all_or_nothing, check_concurrent, main_host, power_loss, run_command,
  set_disk_fault, start_command, wait, write_file,
}
import ./page
import ./scenes/samples {
  Write, add_to_each_cell, cut_ripple_short, fit_in_small_commits, holds_patches, lines_of_patches,
  load_only, prepare_ripple, run_write, scattered,
}
import ./scenes/tool {
  change_files, contents_of, copy_mesh, csv, files_of, has_unfinished_ripple, mesh_files, no_field,
  output, refusal, remove_mesh, snapshot, squares_of, tally, total_line, whole_mesh, with_tool,
}

// With these sizes, a few dozen cells make a tree of several levels, and overflow the cache.
pub fn main_with_small_pages() -> u8 { run(Sizes { leaf: 8, branch: 8, cache_pages: 6 }) }

test "init makes an even grid" with scenarios {
  scenarios.run(main, autostart: false, () => {
    expect output("init m --base-level 1 --max-level 3 --total 10") == ""
    expect output("export m") == csv(["0,0,4,1,3", "4,0,4,1,3", "0,4,4,1,2", "4,4,4,1,2"])
    expect output("status m") == "width 8\nlevels 1 to 3\ncells 4\ntotal 10\ncommits 1\n"
  })
}

test "whatever fails, init makes a whole mesh or none" with scenarios {
  with_tool(() => {
    check_all_or_nothing("init m --base-level 3 --max-level 4 --total 99", reads: ["export m"])
  })
}

test "of two inits at once, one wins" with scenarios {
  with_tool(
    () => check_concurrent(
      "init m --base-level 2 --max-level 4",
      "init m --base-level 1 --max-level 3",
      reads: ["export m"],
    )
  )
}

test "whatever fails, apply makes all of its changes or none" with scenarios {
  with_tool(() => {
    _ = output("init m --base-level 3 --max-level 4")
    _ = output("apply m", input: scattered)
    check_all_or_nothing("apply m", input: scattered, reads: whole_mesh)
  })
}

fn set_free_bytes(count: Int) {
  main_host().edit_disk(disk => { disk.free_bytes = count })
}

test "whatever room there is, a command that commits nothing takes none from the next" (
  room: u32,
  rewrites: u8,
) with scenarios {
  (command, ending) =
    each(("apply m", ""), ("apply m", "refuse this"), ("adapt m --threshold 1 --batch 999", ""))
  with_tool(() => {
    _ = output("init m --base-level 3 --max-level 4")
    for _ in 0..rewrites % 3 { _ = output("apply m", input: add_to_each_cell()) }
    _ = output("apply m", input: "add 0 0 500\nadd 9 9 500")
    copy_mesh("m", "calm")
    free_bytes = Int(room) % (16 * page.size)
    set_free_bytes(free_bytes)
    fits = run_command("apply calm", input: "add 0 0 1").exit_code == 0

    set_free_bytes(free_bytes)
    has_failed = run_command(command, input: add_to_each_cell() + ending).exit_code != 0
    if fits and has_failed {
      _ = output("apply m", input: "add 0 0 1")
      expect output("export m") == output("export calm")
    }
  })
}

test "an apply that fills the disk doesn't keep out a smaller one" with scenarios {
  with_tool(() => {
    _ = output("init m --base-level 3 --max-level 3")
    set_free_bytes(8 * page.size)
    expect run_command("apply m", input: add_to_each_cell()).exit_code == 4
    _ = output("apply m", input: "add 0 0 1")
    expect output("cell m 0 0") == csv(["0,0,1,3,1"])
  })
}

test "a command beside an apply acts as if it ran before or after it" with scenarios {
  (first, second) =
    each(("apply m a", "apply m b"), ("apply m a", "export m"), ("export m", "apply m a"))
  with_tool(() => {
    write_file("a", scattered)
    write_file("b", "set 0 0 1\nadd 15 15 1\n")
    _ = output("init m --base-level 3 --max-level 4")
    check_concurrent(first, second, reads: whole_mesh)
  })
}

test "a damaged file is reported, and never read as a mesh" (
  in_head: Bool,
  position: u16,
  is_cut: Bool,
) with scenarios {
  with_tool(() => {
    _ = output("init m --base-level 2 --max-level 4 --total 1000")
    expect output("check m") == "ok\n"
    intact = output("export m")

    path = if in_head { "m/mesh.head" } else { "m/mesh.pages" }
    var contents = contents_of(path)
    at = Int(position) % contents.size
    if is_cut { contents.truncate(at) } else { contents[at] ^= 0x10 }
    write_file(path, contents)

    // A new mesh has no free pages, so every byte matters.
    exported = run_command("export m")
    expect exported.exit_code == 3 and intact.starts_with(exported.stdout)
    checked = run_command("check m")
    expect checked.exit_code == 3 and checked.stderr.starts_with("mesh: the mesh is damaged: ")
  })
}

test "after any damage, a mesh can be changed just if it passes check" (
  rewrites: u8,
  from_end: u32,
  is_cut: Bool,
) with scenarios {
  with_tool(() => {
    _ = output("init m --base-level 3 --max-level 3")
    for _ in 0..rewrites % 4 { _ = output("apply m", input: add_to_each_cell()) }
    copy_mesh("m", "intact")
    _ = output("apply intact", input: add_to_each_cell())

    var pages = contents_of("m/mesh.pages")
    at = pages.size - 1 - Int(from_end) % pages.size
    if is_cut { pages.truncate(at) } else { pages[at] ^= 0x10 }
    write_file("m/mesh.pages", pages)

    checked = run_command("check m").exit_code
    expect run_command("apply m", input: add_to_each_cell()).exit_code == checked
    if checked == 0 {
      expect output("export m") == output("export intact")
    } else {
      expect checked == 3
    }
  })
}

test "a mesh that has lost only a free page can still be changed" with scenarios {
  with_tool(() => {
    _ = output("init m --base-level 1 --max-level 2")
    for _ in 0..2 { _ = output("apply m", input: "add 0 0 1") }
    write_file("m/mesh.pages", contents_of("m/mesh.pages")[..page.size])

    expect output("check m") == "ok\n"
    _ = output("apply m", input: "add 0 0 1")
    expect output("cell m 0 0") == csv(["0,0,2,1,3"])
  })
}

fn with_page(pages: [u8], at: Int, replacement: [u8]) -> List<u8> {
  concat([pages[..at], replacement, pages[at + page.size..]])
}

// Puts each page of another history in turn in the place of m's own. That has to be reported just
// when the page is in use, which blanking it shows. Returns how many were.
fn count_refused_pages(foreign: [u8]) -> Int {
  own = contents_of("m/mesh.pages")
  intact = output("export m")
  var refused = 0
  for at in 0..min(own.size, foreign.size) by page.size {
    if foreign[at..at + page.size] == own[at..at + page.size] { continue }
    write_file("m/mesh.pages", with_page(own, at, List.filled(page.size, u8(0))))
    is_in_use = run_command("export m").exit_code != 0

    write_file("m/mesh.pages", with_page(own, at, foreign[at..at + page.size]))
    if is_in_use {
      message = "mesh: the mesh is damaged: page {at / page.size} is corrupt\n"
      exported = run_command("export m")
      expect exported.exit_code == 3 and exported.stderr == message
      expect intact.starts_with(exported.stdout)
      expect run_command("check m") == CommandResult { exit_code: 3, stderr: message }
      refused += 1
    } else {
      expect output("export m") == intact
    }
  }

  refused
}

// Whatever the amount, these write the same pages, and leave the same total.
fn scattered_moves(amount: Int) -> Text {
  [(0, 0), (12, 0), (0, 12), (12, 12), (4, 4), (8, 8), (0, 0)]
    .map(((x, y)) => "move {x} {y} {x + 2} {y} {amount}\n")
    .join("")
}

test "a page from a copy that was changed apart is reported" with scenarios {
  with_tool(() => {
    _ = output("init m --base-level 3 --max-level 4 --total 6400")
    copy_mesh("m", "copy")
    _ = output("apply m", input: scattered_moves(1))
    _ = output("apply copy", input: scattered_moves(2))
    expect count_refused_pages(contents_of("copy/mesh.pages")) >= 7
  })
}

test "a page that a refused apply wrote is reported, if the next write to it is lost"
    with scenarios {
  with_tool(() => {
    _ = output("init m --base-level 3 --max-level 4 --total 6400")
    expect run_command("apply m", input: scattered_moves(2) + "add 0 0 -999\n").exit_code == 1
    left_behind = contents_of("m/mesh.pages")
    _ = output("apply m", input: scattered_moves(1))
    expect count_refused_pages(left_behind) >= 5
  })
}

test "every command reports a head from another history, and none writes" with scenarios {
  base_level = each(1, 3)  // The root is a leaf, or a branch.
  command = each(
    "status m",
    "cell m 0 0",
    "export m",
    "check m",
    "apply m",
    "adapt m --threshold 1",
    "fit m --threshold 1",
  )
  with_tool(() => {
    _ = output("init m --base-level {base_level} --max-level 4")
    _ = output("init other --base-level {base_level} --max-level 4 --total 5")
    _ = output("apply m", input: "set 0 0 1")
    write_file("m/mesh.head", contents_of("other/mesh.head"))
    pages = contents_of("m/mesh.pages")

    result = run_command(command)
    expect result.exit_code == 3 and result.stdout == ""
    expect contents_of("m/mesh.pages") == pages
  })
}

// An earlier build made these, by `init --base-level 5 --max-level 6 --total 10240`.
const unstamped_files = embed "golden/unstamped/"

test "a mesh from before there were stamps can be read and changed" with scenarios {
  with_tool(() => {
    for (name, contents) in unstamped_files { write_file("m/{name}", contents) }
    _ = output("init new --base-level 5 --max-level 6 --total 10240")
    expect output("export m") == output("export new")

    for folder in ["m", "new"] { _ = output("apply {folder}", input: "add 0 0 7") }
    expect output("export m") == output("export new")
  })
}

// Disk errors and power cuts are simulated apart. Together, the simulation demands that every byte
// of a failed sync is written again, even in a free page that's never read. The test that fails
// each sync in turn has both.
fn run_with_faults(command: Str) -> CommandResult {
  left_out = each(sim.FaultKind.error, :power_loss)
  simulate(except: [left_out], () => run_command(command))
}

// Runs a command on m by `run_badly`, and then again if it failed. That has to end as an
// undisturbed run does on a copy named calm. `check_between` looks at what the bad run left.
// Returns what the undisturbed run printed.
fn expect_recovery(command: Str, run_badly: fn(Str) -> CommandResult, check_between: fn()) -> Text {
  copy_mesh("m", "calm")
  printed = output(command.replace(" m ", " calm "))

  result = run_badly(command)
  expect output("check m") == "ok\n"
  check_between()
  if result.exit_code != 0 { _ = output(command) }

  power_loss()
  expect output("export m") == output("export calm") and not has_unfinished_ripple()
  printed
}

fn expect_same_total() { expect total_line("m") == total_line("calm") }

const adapt_in_small_commits = "adapt m --threshold 999 --batch 2"

test "whatever fails in a ripple, the mesh is valid, and adapt can finish it" with scenarios {
  set_time_limit(120s)
  with_tool(() => {
    prepare_ripple()
    printed = expect_recovery(adapt_in_small_commits, run_with_faults, expect_same_total)
    expect printed == tally(1, 9, 4, commits: 7)
  })
}

fn run_until_sync_fails(command: Str, good_syncs: Int) -> CommandResult {
  set_disk_fault(:error_after(good_syncs), checks_next_run: false)
  result = run_command(command)
  expect result.exit_code == 4
  set_disk_fault(:ok)
  result
}

test "whichever sync fails, what the next adapt commits survives a power cut" with scenarios {
  good_syncs = each(0..25)  // Opening takes four, as it gives pages back, and each commit three.
  with_tool(() => {
    prepare_ripple()
    printed = expect_recovery(
      adapt_in_small_commits,
      command => run_until_sync_fails(command, good_syncs),
      expect_same_total,
    )
    expect printed == tally(1, 9, 4, commits: 7)
  })
}

test "a ripple that was cut short shows in status" with scenarios {
  with_tool(() => {
    cut_ripple_short()
    expect output("status m").ends_with("unfinished ripple from 2 2\n")
    expect output("check m") == "ok\n"
  })
}

test "an apply that commits drops an unfinished ripple, and a refused one leaves it"
    with scenarios {
  with_tool(() => {
    cut_ripple_short()
    unfinished = output("status m")
    for (command, input) in [
      ("apply m", "add 0 0 1\nnonsense"),
      ("apply m", "add 0 0 1\nend\nend"),
      ("apply m --require-end", "add 0 0 1"),
      ("apply m --if-commit 1", "add 0 0 1"),
    ] {
      expect run_command(command, input: input).exit_code == 1
      expect output("status m") == unfinished
    }

    _ = output("apply m", input: each("", "add 0 0 1"))
    expect unfinished.contains("unfinished") and not has_unfinished_ripple()
  })
}

test "two adapts, an apply and a check all run at once" with scenarios {
  with_tool(() => {
    prepare_ripple()
    total = total_line("m")
    write_file("move", "move 2 2 31 31 100")
    commands: List<Text> = [
      "adapt m --threshold 999 --batch 1",
      "check m",
      "apply m move",
      "adapt m --threshold 500",
    ]
    simulate(only: [], () => {
      for process in commands.map(command => start_command(command)) {
        expect process.wait_for_exit(1m) == 0
      }
    })

    expect output("check m") == "ok\n" and total_line("m") == total
  })
}

test "an export beside an adapt of several commits shows just one of them" with scenarios {
  with_tool(() => {
    _ = output("init m --base-level 2 --max-level 3")
    _ = output("apply m", input: "set 0 0 40")
    before = output("export m")
    exported = simulate(only: [], () => {
      adapting = start_command("adapt m --threshold 30 --batch 1")
      during = output("export m")
      expect adapting.wait_for_exit(1m) == 0
      during
    })

    // Each commit splits one more of the first four cells.
    after = output("export m")
    commits = List.filled_by(5, splits => {
      csv((after.lines()[1..1 + 4 * splits] + before.lines()[1 + splits..]).map(row => "{row}"))
    })

    expect commits[0] == before and commits[4] == after
    expect commits.has(exported)
  })
}

fn point_link_at(folder: Path) {
  change_files(() => {
    io.remove("current")
    file_details.make_symlink(folder, "current")
  })
}

test "running and waiting writers keep to their mesh when its link is pointed elsewhere"
    with scenarios {
  second = each("apply FOLDER more", "adapt FOLDER --threshold 30 --batch 1")
  with_tool(() => {
    write_file("more", scattered)
    for folder in ["m", "calm", "other"] {
      _ = output("init {folder} --base-level 2 --max-level 4")
    }

    untouched = output("export other")
    _ = output("apply calm", input: "set 0 0 40")
    _ = output(second.replace("FOLDER", "calm"))

    point_link_at("m")
    running = start_command("apply current")
    wait(1s)
    waiting = start_command(second.replace("FOLDER", "current"))
    wait(1s)
    point_link_at("other")
    running.type_text("set 0 0 40\n")
    running.close_input()
    expect running.wait_for_exit(1m) == 0 and waiting.wait_for_exit(1m) == 0
    expect output("export m") == output("export calm") and output("export other") == untouched
  })
}

// With both of a mesh's files, this is `cp -al`.
fn hard_link(from: Str, to: Str, names: [Text] = mesh_files) {
  change_files(() => {
    io.make_folders("./{to}")
    for name in names {
      file_details.make_hard_link("./{from}/{name}", "./{to}/{name}")
    }
  })
}

fn hard_link_refusal() -> CommandResult {
  refusal("mesh.pages has another hard link, so writing to it could damage another mesh")
}

test "writing to a hard-linked copy leaves the original whole" with scenarios {
  with_tool(() => {
    _ = output("init a --base-level 1 --max-level 3 --total 400")
    original = output("export a")
    hard_link("a", "b")
    results = List.filled_by(2, _ => run_command("apply b", input: "add 0 0 1"))

    expect output("check a") == "ok\n" and output("export a") == original
    expect results.all(result => result == hard_link_refusal())
  })
}

test "no writer changes a file while the pages have another link, and all work once it's gone" (
  history: [Write; 3],
  write: Write,
  is_head_linked: Bool,
) with scenarios {
  with_tool(() => {
    for folder in ["a", "calm"] {
      _ = run_write(:init, folder)
      for earlier in history { _ = run_write(earlier, folder) }
    }

    hard_link("a", "b", if is_head_linked { mesh_files } else { ["mesh.pages"] })
    before = (files_of("a"), files_of("b"))
    for folder in ["a", "b"] {
      has_mesh = folder == "a" or is_head_linked
      no_mesh = refusal("there's no mesh in that folder")
      expected = if has_mesh or write is :init { hard_link_refusal() } else { no_mesh }
      expect run_write(write, folder) == expected
      expect (files_of("a"), files_of("b")) == before
    }

    for command in ["export DIR", "status DIR", "check DIR", "cell DIR 0 0"] {
      expect output(command.replace("DIR", "a")) == output(command.replace("DIR", "calm"))
    }

    remove_mesh("b")
    expect run_write(write, "a") == run_write(write, "calm")
    expect output("export a") == output("export calm")
  })
}

test "a writer sees a hard link that was made while it waited for its turn" with scenarios {
  with_tool(() => {
    _ = output("init a --base-level 1 --max-level 3 --total 400")
    running = start_command("apply a")
    wait(1s)
    waiting = start_command("apply a", piped_input: "add 0 0 1".bytes)
    wait(1s)
    hard_link("a", "b")
    running.close_input()
    expect running.wait_for_exit(1m) == 0 and waiting.wait_for_exit(1m) == 1
    expect waiting.stderr() == hard_link_refusal().stderr
  })
}

test "whatever fails, fit leaves the old mesh or the field's sums, and can finish" with scenarios {
  set_time_limit(120s)
  with_tool(() => {
    write_file("field", lines_of_patches())
    prepare_ripple()
    before = output("export m")
    printed = expect_recovery(fit_in_small_commits, run_with_faults, () => {
      expect not has_unfinished_ripple()

      // This is read once, since a later power cut may still undo the commit of a killed run.
      exported = output("export m")
      expect exported == before or holds_patches(exported)
    })

    expect printed.lines().all(line => not line.ends_with(" 0"))
    expect holds_patches(output("export m"))
  })
}

test "no writer comes between fit's commits, or between its check and its loading" with scenarios {
  other = each("apply m a", "adapt m --threshold 5", "fit m b --threshold 30 --if-commit 1")
  with_tool(() => {
    write_file("field", "box 1 1 1 2 40")
    write_file("a", "add 0 0 7")
    write_file("b", "box 7 7 1 1 50")
    _ = output("init m --base-level 1 --max-level 3 --total 400")
    check_concurrent("fit m field --threshold 30 --batch 2 --if-commit 1", other, reads: whole_mesh)
  })
}

test "an export beside a fit shows the old mesh or the field's sums" with scenarios {
  with_tool(() => {
    write_file("field", lines_of_patches())
    _ = output("init m --base-level 2 --max-level 6 --total 400")
    before = output("export m")
    exported = simulate(only: [], () => {
      fitting = start_command(fit_in_small_commits)
      during = output("export m")
      expect fitting.wait_for_exit(1m) == 0
      during
    })

    expect exported == before or holds_patches(exported)
  })
}

test "fit's loading drops an unfinished ripple, even if that's all, and a refusal leaves it"
    with scenarios {
  with_tool(() => {
    cut_ripple_short()
    unfinished = output("status m")
    expect run_command(load_only, input: "box 0 0 1 1 1\nnonsense").exit_code == 1
    expect run_command(load_only, input: "") == refusal(no_field)
    expect output("status m") == unfinished and unfinished.contains("unfinished")

    // This field has each cell's quantity in its corner.
    boxes = squares_of(output("export m")).map(it => "box {it.x} {it.y} 1 1 {it.quantity}\n")
    expect output("{load_only} --batch 999", input: boxes.join("")).ends_with("commits 2\n")
    expect not has_unfinished_ripple()
  })
}

test "a rectangle that leaves the mesh is refused, and an unfinished ripple stays" with scenarios {
  largest = Int.max_value()
  with_tool(() => {
    cut_ripple_short()
    before = snapshot()
    for value in ["0,0,65,64", "0,1,64,64", "64,0,1,1", "{largest},{largest},{largest},{largest}"] {
      expect run_command("adapt m --threshold 999 --within {value}")
        == refusal("some of the rectangle is outside the mesh")
      expect snapshot() == before
    }
  })
}

test "an unfinished ripple is taken up only if it began inside, and the rest of it is inside"
    with scenarios {
  (value, printed) = each(
    ("0,0,17,17", tally(1, 8, 0, commits: 1)),
    ("2,0,30,2", tally(2, 1, 0, commits: 1)),  // These are for the sharp cell at (4, 0).
    ("0,0,2,2", tally(0, 0, 0, commits: 1)),
    ("2,2,2,2", tally(0, 0, 0, commits: 1)),
  )
  with_tool(() => {
    cut_ripple_short()
    expect output("adapt m --threshold 999 --within {value}") == printed
    expect not has_unfinished_ripple()
    expect output("cell m 2 2").contains("2,2,2,") == (value != "0,0,17,17")
    expect output("adapt m --threshold 999 --within {value}") == tally(0, 0, 0, commits: 0)
  })
}

test "whatever fails, adapt keeps the cells outside, and can finish its part" with scenarios {
  set_time_limit(120s)

  // The rectangle leaves out the first four cells, and the sharp one at (0, 4).
  command = "adapt m --threshold 999 --batch 3 --within 4,0,60,64"
  with_tool(() => {
    prepare_ripple()
    printed = expect_recovery(command, run_with_faults, () => {
      expect_same_total()
      exported = output("export m")
      for row in ["0,0,2,5,250", "2,0,2,5,250", "0,2,2,5,250", "2,2,2,5,1000", "0,4,4,4,0"] {
        expect exported.contains("\n{row}\n")
      }
    })

    expect printed == tally(3, 6, 4, commits: 5)
    expect output(command) == tally(0, 0, 0, commits: 0)
  })
}

test "two adapts of different parts act as if one ran first" with scenarios {
  with_tool(() => {
    _ = output("init m --base-level 1 --max-level 3")
    _ = output("apply m", input: "set 0 0 400")
    check_concurrent(
      "adapt m --threshold 30 --batch 2 --within 0,0,4,4",
      "adapt m --threshold 30 --batch 2 --within 3,3,5,5",
      reads: whole_mesh,
    )
  })
}

const reads: List<Text> = ["status m", "export m", "cell m 0 0", "check m"]

fn answers_of_readers() -> List<CommandResult> { reads.map(command => run_command(command)) }

// This has to end long before a suspended command is resumed.
fn run_without_waiting(command: Str) -> CommandResult {
  process = start_command(command)
  exit_code = process.wait_for_exit(1m) else panic("`{command}` waited for a suspended command")
  CommandResult { exit_code, stdout: process.stdout(), stderr: process.stderr() }
}

// A used mesh has free pages at the end of its file, which the next writer gives back.
type Start = no_mesh | new_mesh | used_mesh

fn prepare(start: Start) {
  if start is :no_mesh { return }
  _ = output("init m --base-level 2 --max-level 3")
  if start is :used_mesh {
    for _ in 0..2 {
      _ = output("apply m", input: add_to_each_cell() + "add 0 0 99")
    }
  }
}

test "wherever a writer is suspended, each reader shows a whole commit and changes no file"
    with scenarios {
  set_time_limit(120s)
  (writer, start, commits) = each(
    ("init m --base-level 2 --max-level 3 --total 99", Start.no_mesh, true),
    ("apply m", Start.new_mesh, false),
    ("apply m changes", Start.used_mesh, true),
    ("adapt m --threshold 30", Start.used_mesh, true),
    ("{load_only} field", Start.used_mesh, true),
  )
  with_tool(() => {
    write_file("changes", add_to_each_cell())
    write_file("field", "box 0 0 8 8 3")
    var operation = 1
    loop {
      prepare(start)
      before = answers_of_readers()
      (_, during) = sim.pause_at_file_operation(
        operation,
        1h,
        () => output(writer),
        _ => {
          files = files_of("m")
          answers = reads.map(command => run_without_waiting(command))
          expect files_of("m") == files
          answers
        },
      )

      answers = during else break
      after = answers_of_readers()
      expect (after != before) == commits and (answers == before or answers == after)
      remove_mesh("m")
      operation += 1
    }

    expect operation > 10
  })
}

test "wherever a reader is suspended, writers finish, and it then shows a whole commit"
    with scenarios {
  set_time_limit(120s)
  reader = reads[each(0..reads.size)]
  with_tool(() => {
    write_file("changes", add_to_each_cell())
    var operation = 1
    loop {
      prepare(:used_mesh)
      before = output(reader)
      (shown, during) = sim.pause_at_file_operation(
        operation,
        1h,
        () => output(reader),
        _ => {
          for writer in ["apply m changes", "adapt m --threshold 30 --batch 1", "apply m changes"] {
            expect run_without_waiting(writer).exit_code == 0
          }
        },
      )

      if during is none { break }
      expect shown == before or shown == output(reader)
      remove_mesh("m")
      operation += 1
    }

    expect operation > 5
  })
}
