// These tests run the whole command on a simulated machine.
import server/scenarios { CommandResult, check_all_or_nothing, check_concurrent, run_command }

// With these sizes, a few dozen cells make a tree of several levels, and overflow the cache.
fn main_with_small_pages() -> u8 { run(Sizes { leaf: 8, branch: 8, cache_pages: 6 }) }

fn with_tool(scene: fn()) {
  scenarios.run(main_with_small_pages, autostart: false, scene)
}

// Runs a command that has to succeed, and returns what it printed.
fn output(arguments: Str, input: Str = "") -> Text {
  result = run_command(arguments, input: input)
  expect result.exit_code == 0 and result.stderr == ""
  result.stdout
}

fn refusal(message: Str) -> CommandResult {
  CommandResult { exit_code: 1, stderr: "mesh: {message}\n" }
}

fn csv(rows: [Text]) -> Text { "x,y,side,level,quantity\n" + rows.join("\n") + "\n" }

test "init makes an even grid" with scenarios {
  scenarios.run(main, autostart: false, () => {
    expect output("init m --base-level 1 --max-level 3 --total 10") == ""
    expect output("export m") == csv(["0,0,4,1,3", "4,0,4,1,3", "0,4,4,1,2", "4,4,4,1,2"])
    expect output("status m") == "width 8\nlevels 1 to 3\ncells 4\ntotal 10\ncommits 1\n"
  })
}

test "the smallest mesh, and the widest with the largest total" with scenarios {
  with_tool(() => {
    _ = output("init dot --base-level 0 --max-level 0")
    expect output("export dot") == csv(["0,0,1,0,0"])

    _ = output("init wide --base-level 0 --max-level 31 --total 9223372036854775807")
    expect output("export wide") == csv(["0,0,2147483648,0,9223372036854775807"])
  })
}

test "init refuses bad levels and an existing mesh, and the rest need a mesh" with scenarios {
  with_tool(() => {
    expect run_command("init m --base-level 3 --max-level 2").exit_code == 2
    expect run_command("init m --base-level 3 --max-level 32").exit_code == 2
    expect run_command("export m") == refusal("there's no mesh in that folder")

    _ = output("init m --base-level 1 --max-level 2")
    expect run_command("init m --base-level 2 --max-level 2")
      == refusal("that folder already has a mesh")
  })
}

test "whatever fails, init makes a whole mesh or none" with scenarios {
  with_tool(() => {
    check_all_or_nothing("init m --base-level 3 --max-level 4 --total 99", reads: ["export m"])
  })
}

test "of two inits at once, one wins" with scenarios {
  with_tool(
    () => check_concurrent(
      "init m --base-level 2 --max-level 4",
      "init m --base-level 1 --max-level 3",
      reads: ["export m"],
    )
  )
}
