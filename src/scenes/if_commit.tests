// Refusing input that was worked out for another commit.
import server/scenarios { check_concurrent, run_command, start_command, wait, write_file }
import ./samples { Write, run_write }
import ./tool { output, refusal, snapshot, squares_of, total_line, whole_mesh, with_tool }

// Sets each cell of m to the quantity that it has now.
fn lines_from_export() -> Text {
  squares_of(output("export m")).map(it => "set {it.x} {it.y} {it.quantity}\n").join("")
}

test "changes that were made for an older commit are refused" with scenarios {
  with_tool(() => {
    _ = output("init m --base-level 2 --max-level 6 --total 1600")
    _ = output("apply m", input: "add 0 0 900")
    lines = lines_from_export()
    _ = output("adapt m --threshold 50")

    expect run_command("apply m --if-commit 2", input: lines)
      == refusal("the mesh is at commit 3, not 2")
    expect total_line("m") == "total 2500"
  })
}

test "apply goes ahead just if it names the commit that status prints" (
  history: [Write; 3],
  is_empty: Bool,
) with scenarios {
  with_tool(() => {
    _ = run_write(:init, "m")
    for write in history { _ = run_write(write, "m") }
    input = if is_empty { "" } else { "add 0 0 1" }
    before = snapshot()
    exported = output("export m")
    commits =
      output("status m").lines()[4].trim_prefix("commits ").to_int() else panic("it's a number")

    for other in [0, commits - 1, commits + 1, Int.max_value()] {
      expect run_command("apply m --if-commit {other}", input: input)
        == refusal("the mesh is at commit {commits}, not {other}")
      expect snapshot() == before
    }

    _ = output("apply m --if-commit {commits}", input: input)
    expect (output("export m") == exported) == is_empty
  })
}

test "no other writer comes between --if-commit's check and its commit" with scenarios {
  other = each("apply m b --if-commit 2", "adapt m --threshold 30 --batch 2")
  with_tool(() => {
    write_file("a", "set 0 0 7")
    write_file("b", "add 0 0 1")
    _ = output("init m --base-level 2 --max-level 3")
    _ = output("apply m", input: "set 0 0 40")
    check_concurrent("apply m a --if-commit 2", other, reads: whole_mesh)
  })
}

test "--if-commit is judged when apply gets its turn, and not when it starts" with scenarios {
  (expected, exit_code, total) = each((1, 1, 40), (2, 0, 41))
  with_tool(() => {
    _ = output("init m --base-level 1 --max-level 3")
    running = start_command("apply m --if-commit 1")
    wait(1s)
    waiting = start_command("apply m --if-commit {expected}", piped_input: "add 0 0 1".bytes)
    wait(1s)
    running.type_text("set 0 0 40\n")
    running.close_input()
    expect running.wait_for_exit(1m) == 0 and waiting.wait_for_exit(1m) == exit_code
    expect total_line("m") == "total {total}"
  })
}
