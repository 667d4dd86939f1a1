// These tests run the whole command with its real page sizes. The rest are in scenes/, by subject.
import server/scenarios { run_command, write_file }
import ./forge { tiny }
import ./scenes/tool { csv, output, tally }

pub fn main_with_small_pages() -> u8 { run(Sizes { ..tiny, cache_pages: 6 }) }

test "init makes an even grid" with scenarios {
  scenarios.run(main, autostart: false, () => {
    expect output("init m --base-level 1 --max-level 3 --total 10") == ""
    expect output("export m") == csv(["0,0,4,1,3", "4,0,4,1,3", "0,4,4,1,2", "4,4,4,1,2"])
    expect output("status m") == "width 8\nlevels 1 to 3\ncells 4\ntotal 10\ncommits 1\n"
  })
}

const picture = """
  <svg xmlns="http://www.w3.org/2000/svg" width="1024" height="1024" viewBox="0 0 16 16">
  <g stroke="#14213d" stroke-opacity="0.5" stroke-width="0.0078125">
  <rect x="0" y="0" width="8" height="8" fill="hsl(0,90%,45%)"/>
  <rect x="8" y="0" width="8" height="8" fill="hsl(55,90%,95%)"/>
  <rect x="0" y="8" width="8" height="8" fill="hsl(33,90%,75%)"/>
  <rect x="8" y="8" width="8" height="8" fill="hsl(44,90%,85%)"/>
  </g>
  </svg>
  """

test "a mesh is changed, drawn, adapted and checked" with scenarios {
  scenarios.run(main, autostart: false, () => {
    expect output("init t --base-level 1 --max-level 4 --total 10") == ""
    write_file("changes", "move 8 0 7 7 3\nadd 0 0 394\nset 15 15 80\nadd 0 8 158\n")
    expect output("apply t changes") == ""
    expect output("export t --format svg") == "{picture}\n"
    expect output("adapt t --threshold 21 --batch 4") == tally(8, 8, 0, commits: 4)
    expect output("cell t 7 7") == csv(["7,7,1,4,6"])

    // Input that can't be opened is reported before the wrong commit is.
    result = run_command("fit t missing.field --threshold 21 --if-commit 1")
    expect result.exit_code == 4 and result.stdout == "" and result.stderr.contains("missing.field")
    expect output("check t") == "ok\n"
  })
}
