// Files that are damaged, or that come from another mesh or an older build.
import server/scenarios { CommandResult, run_command, write_file }
import ../page
import ./samples { add_to_each_cell }
import ./tool { contents_of, copy_mesh, csv, output, with_tool }

test "a damaged file is reported, and never read as a mesh" (
  in_head: Bool,
  position: u16,
  is_cut: Bool,
) with scenarios {
  with_tool(() => {
    _ = output("init m --base-level 2 --max-level 4 --total 1000")
    expect output("check m") == "ok\n"
    intact = output("export m")

    path = if in_head { "m/mesh.head" } else { "m/mesh.pages" }
    var contents = contents_of(path)
    at = Int(position) % contents.size
    if is_cut { contents.truncate(at) } else { contents[at] ^= 0x10 }
    write_file(path, contents)

    // A new mesh has no free pages, so every byte matters.
    exported = run_command("export m")
    expect exported.exit_code == 3 and intact.starts_with(exported.stdout)
    checked = run_command("check m")
    expect checked.exit_code == 3 and checked.stderr.starts_with("mesh: the mesh is damaged: ")
  })
}

test "files that were never a mesh are reported as damaged" with scenarios {
  with_tool(() => {
    write_file("d/mesh.head", "not a head\n")
    write_file("d/mesh.pages", "not pages\n")
    result = run_command("export d")
    expect result.exit_code == 3 and result.stdout == "" and result.stderr.contains("damaged")
  })
}

test "after any damage, a mesh can be changed just if it passes check" (
  rewrites: u8,
  from_end: u32,
  is_cut: Bool,
) with scenarios {
  with_tool(() => {
    _ = output("init m --base-level 3 --max-level 3")
    for _ in 0..rewrites % 4 { _ = output("apply m", input: add_to_each_cell()) }
    copy_mesh("m", "intact")
    _ = output("apply intact", input: add_to_each_cell())

    var pages = contents_of("m/mesh.pages")
    at = pages.size - 1 - Int(from_end) % pages.size
    if is_cut { pages.truncate(at) } else { pages[at] ^= 0x10 }
    write_file("m/mesh.pages", pages)

    checked = run_command("check m").exit_code
    expect run_command("apply m", input: add_to_each_cell()).exit_code == checked
    if checked == 0 {
      expect output("export m") == output("export intact")
    } else {
      expect checked == 3
    }
  })
}

test "a mesh that has lost only a free page can still be changed" with scenarios {
  with_tool(() => {
    _ = output("init m --base-level 1 --max-level 2")
    for _ in 0..2 { _ = output("apply m", input: "add 0 0 1") }
    write_file("m/mesh.pages", contents_of("m/mesh.pages")[..page.size])

    expect output("check m") == "ok\n"
    _ = output("apply m", input: "add 0 0 1")
    expect output("cell m 0 0") == csv(["0,0,2,1,3"])
  })
}

fn with_page(pages: [u8], at: Int, replacement: [u8]) -> List<u8> {
  concat([pages[..at], replacement, pages[at + page.size..]])
}

// Puts each page of another history in turn in the place of m's own. That has to be reported just
// when the page is in use, which blanking it shows. Returns how many were.
fn count_refused_pages(foreign: [u8]) -> Int {
  own = contents_of("m/mesh.pages")
  intact = output("export m")
  var refused = 0
  for at in 0..min(own.size, foreign.size) by page.size {
    if foreign[at..at + page.size] == own[at..at + page.size] { continue }
    write_file("m/mesh.pages", with_page(own, at, List.filled(page.size, u8(0))))
    is_in_use = run_command("export m").exit_code != 0

    write_file("m/mesh.pages", with_page(own, at, foreign[at..at + page.size]))
    if is_in_use {
      message = "mesh: the mesh is damaged: page {at / page.size} is corrupt\n"
      exported = run_command("export m")
      expect exported.exit_code == 3 and exported.stderr == message
      expect intact.starts_with(exported.stdout)
      expect run_command("check m") == CommandResult { exit_code: 3, stderr: message }
      refused += 1
    } else {
      expect output("export m") == intact
    }
  }

  refused
}

// Whatever the amount, these write the same pages, and leave the same total.
fn scattered_moves(amount: Int) -> Text {
  [(0, 0), (12, 0), (0, 12), (12, 12), (4, 4), (8, 8), (0, 0)]
    .map(((x, y)) => "move {x} {y} {x + 2} {y} {amount}\n")
    .join("")
}

test "a page from a copy that was changed apart is reported" with scenarios {
  with_tool(() => {
    _ = output("init m --base-level 3 --max-level 4 --total 6400")
    copy_mesh("m", "copy")
    _ = output("apply m", input: scattered_moves(1))
    _ = output("apply copy", input: scattered_moves(2))
    expect count_refused_pages(contents_of("copy/mesh.pages")) >= 7
  })
}

test "a page that a refused apply wrote is reported, if the next write to it is lost"
    with scenarios {
  with_tool(() => {
    _ = output("init m --base-level 3 --max-level 4 --total 6400")
    expect run_command("apply m", input: scattered_moves(2) + "add 0 0 -999\n").exit_code == 1
    left_behind = contents_of("m/mesh.pages")
    _ = output("apply m", input: scattered_moves(1))
    expect count_refused_pages(left_behind) >= 5
  })
}

test "every command reports a head from another history, and none writes" with scenarios {
  base_level = each(1, 3)  // The root is a leaf, or a branch.
  command = each(
    "status m",
    "cell m 0 0",
    "export m",
    "check m",
    "apply m",
    "adapt m --threshold 1",
    "fit m --threshold 1",
  )
  with_tool(() => {
    _ = output("init m --base-level {base_level} --max-level 4")
    _ = output("init other --base-level {base_level} --max-level 4 --total 5")
    _ = output("apply m", input: "set 0 0 1")
    write_file("m/mesh.head", contents_of("other/mesh.head"))
    pages = contents_of("m/mesh.pages")

    result = run_command(command)
    expect result.exit_code == 3 and result.stdout == ""
    expect contents_of("m/mesh.pages") == pages
  })
}

// An earlier build made these, by `init --base-level 5 --max-level 6 --total 10240`.
const unstamped_files = embed "../golden/unstamped/"

test "a mesh from before there were stamps can be read and changed" with scenarios {
  with_tool(() => {
    for (name, contents) in unstamped_files { write_file("m/{name}", contents) }
    _ = output("init new --base-level 5 --max-level 6 --total 10240")
    expect output("export m") == output("export new")

    for folder in ["m", "new"] { _ = output("apply {folder}", input: "add 0 0 7") }
    expect output("export m") == output("export new")
  })
}
