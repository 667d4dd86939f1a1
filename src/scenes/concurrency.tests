// Commands that run at once, or while another is suspended.
import sim
import server/scenarios { CommandResult, check_concurrent, run_command, start_command, write_file }
import ./samples {
  add_to_each_cell, fit_in_small_commits, holds_patches, lines_of_patches, load_only,
  prepare_ripple, scattered,
}
import ./tool { csv, files_of, output, remove_mesh, total_line, whole_mesh, with_tool }

test "of two inits at once, one wins" with scenarios {
  with_tool(
    () => check_concurrent(
      "init m --base-level 2 --max-level 4",
      "init m --base-level 1 --max-level 3",
      reads: ["export m"],
    )
  )
}

test "a command beside an apply acts as if it ran before or after it" with scenarios {
  (first, second) =
    each(("apply m a", "apply m b"), ("apply m a", "export m"), ("export m", "apply m a"))
  with_tool(() => {
    write_file("a", scattered)
    write_file("b", "set 0 0 1\nadd 15 15 1\n")
    _ = output("init m --base-level 3 --max-level 4")
    check_concurrent(first, second, reads: whole_mesh)
  })
}

test "two adapts of different parts act as if one ran first" with scenarios {
  with_tool(() => {
    _ = output("init m --base-level 1 --max-level 3")
    _ = output("apply m", input: "set 0 0 400")
    check_concurrent(
      "adapt m --threshold 30 --batch 2 --within 0,0,4,4",
      "adapt m --threshold 30 --batch 2 --within 3,3,5,5",
      reads: whole_mesh,
    )
  })
}

test "no writer comes between fit's commits, or between its check and its loading" with scenarios {
  other = each("apply m a", "adapt m --threshold 5", "fit m b --threshold 30 --if-commit 1")
  with_tool(() => {
    write_file("field", "box 1 1 1 2 40")
    write_file("a", "add 0 0 7")
    write_file("b", "box 7 7 1 1 50")
    _ = output("init m --base-level 1 --max-level 3 --total 400")
    check_concurrent("fit m field --threshold 30 --batch 2 --if-commit 1", other, reads: whole_mesh)
  })
}

test "two adapts, an apply and a check all run at once" with scenarios {
  with_tool(() => {
    prepare_ripple()
    total = total_line("m")
    write_file("move", "move 2 2 31 31 100")
    commands: List<Text> = [
      "adapt m --threshold 999 --batch 1",
      "check m",
      "apply m move",
      "adapt m --threshold 500",
    ]
    simulate(only: [], () => {
      for process in commands.map(command => start_command(command)) {
        expect process.wait_for_exit(1m) == 0
      }
    })

    expect output("check m") == "ok\n" and total_line("m") == total
  })
}

test "an export beside an adapt of several commits shows just one of them" with scenarios {
  with_tool(() => {
    _ = output("init m --base-level 2 --max-level 3")
    _ = output("apply m", input: "set 0 0 40")
    before = output("export m")
    exported = simulate(only: [], () => {
      adapting = start_command("adapt m --threshold 30 --batch 1")
      during = output("export m")
      expect adapting.wait_for_exit(1m) == 0
      during
    })

    // Each commit splits one more of the first four cells.
    after = output("export m")
    commits = List.filled_by(5, splits => {
      csv((after.lines()[1..1 + 4 * splits] + before.lines()[1 + splits..]).map(row => "{row}"))
    })

    expect commits[0] == before and commits[4] == after
    expect commits.has(exported)
  })
}

test "an export beside a fit shows the old mesh or the field's sums" with scenarios {
  with_tool(() => {
    write_file("field", lines_of_patches())
    _ = output("init m --base-level 2 --max-level 6 --total 400")
    before = output("export m")
    exported = simulate(only: [], () => {
      fitting = start_command(fit_in_small_commits)
      during = output("export m")
      expect fitting.wait_for_exit(1m) == 0
      during
    })

    expect exported == before or holds_patches(exported)
  })
}

const reads: List<Text> = ["status m", "export m", "cell m 0 0", "check m"]

fn answers_of_readers() -> List<CommandResult> { reads.map(command => run_command(command)) }

// This has to end long before a suspended command is resumed.
fn run_without_waiting(command: Str) -> CommandResult {
  process = start_command(command)
  exit_code = process.wait_for_exit(1m) else panic("`{command}` waited for a suspended command")
  CommandResult { exit_code, stdout: process.stdout(), stderr: process.stderr() }
}

// A used mesh has free pages at the end of its file, which the next writer gives back.
type Start = no_mesh | new_mesh | used_mesh

fn prepare(start: Start) {
  if start is :no_mesh { return }
  _ = output("init m --base-level 2 --max-level 3")
  if start is :used_mesh {
    for _ in 0..2 {
      _ = output("apply m", input: add_to_each_cell() + "add 0 0 99")
    }
  }
}

test "wherever a writer is suspended, each reader shows a whole commit and changes no file"
    with scenarios {
  set_time_limit(120s)
  (writer, start, commits) = each(
    ("init m --base-level 2 --max-level 3 --total 99", Start.no_mesh, true),
    ("apply m", Start.new_mesh, false),
    ("apply m changes", Start.used_mesh, true),
    ("adapt m --threshold 30", Start.used_mesh, true),
    ("{load_only} field", Start.used_mesh, true),
  )
  with_tool(() => {
    write_file("changes", add_to_each_cell())
    write_file("field", "box 0 0 8 8 3")
    var operation = 1
    loop {
      prepare(start)
      before = answers_of_readers()
      (_, during) = sim.pause_at_file_operation(
        operation,
        1h,
        () => output(writer),
        _ => {
          files = files_of("m")
          answers = reads.map(command => run_without_waiting(command))
          expect files_of("m") == files
          answers
        },
      )

      answers = during else break
      after = answers_of_readers()
      expect (after != before) == commits and (answers == before or answers == after)
      remove_mesh("m")
      operation += 1
    }

    expect operation > 10
  })
}

test "wherever a reader is suspended, writers finish, and it then shows a whole commit"
    with scenarios {
  set_time_limit(120s)
  reader = reads[each(0..reads.size)]
  with_tool(() => {
    write_file("changes", add_to_each_cell())
    var operation = 1
    loop {
      prepare(:used_mesh)
      before = output(reader)
      (shown, during) = sim.pause_at_file_operation(
        operation,
        1h,
        () => output(reader),
        _ => {
          for writer in ["apply m changes", "adapt m --threshold 30 --batch 1", "apply m changes"] {
            expect run_without_waiting(writer).exit_code == 0
          }
        },
      )

      if during is none { break }
      expect shown == before or shown == output(reader)
      remove_mesh("m")
      operation += 1
    }

    expect operation > 5
  })
}
