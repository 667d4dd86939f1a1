// What kills, power cuts, disk errors and a full disk leave, and how the next command carries on.
import sim
import server/scenarios {
  CommandResult, check_all_or_nothing, main_host, power_loss, run_command, set_disk_fault,
  write_file,
}
import ../page
import ./samples {
  add_to_each_cell, fit_in_small_commits, holds_patches, lines_of_patches, prepare_ripple,
  scattered,
}
import ./tool {
  copy_mesh, csv, has_unfinished_ripple, output, tally, total_line, whole_mesh, with_tool,
}

test "whatever fails, init makes a whole mesh or none" with scenarios {
  with_tool(() => {
    check_all_or_nothing("init m --base-level 3 --max-level 4 --total 99", reads: ["export m"])
  })
}

test "whatever fails, apply makes all of its changes or none" with scenarios {
  with_tool(() => {
    _ = output("init m --base-level 3 --max-level 4")
    _ = output("apply m", input: scattered)
    check_all_or_nothing("apply m", input: scattered, reads: whole_mesh)
  })
}

// Disk errors and power cuts are simulated apart. Together, the simulation demands that every byte
// of a failed sync is written again, even in a free page that's never read. The test that fails
// each sync in turn has both.
fn run_with_faults(command: Str) -> CommandResult {
  left_out = each(sim.FaultKind.error, :power_loss)
  simulate(except: [left_out], () => run_command(command))
}

fn run_until_sync_fails(command: Str, good_syncs: Int) -> CommandResult {
  set_disk_fault(:error_after(good_syncs), checks_next_run: false)
  result = run_command(command)
  expect result.exit_code == 4
  set_disk_fault(:ok)
  result
}

// Runs a command on m by `run_badly`, and then again if it failed. That has to end as an
// undisturbed run does on a copy named calm. `check_between` looks at what the bad run left.
// Returns what the undisturbed run printed.
fn expect_recovery(command: Str, run_badly: fn(Str) -> CommandResult, check_between: fn()) -> Text {
  copy_mesh("m", "calm")
  printed = output(command.replace(" m ", " calm "))

  result = run_badly(command)
  expect output("check m") == "ok\n"
  check_between()
  if result.exit_code != 0 { _ = output(command) }

  power_loss()
  expect output("export m") == output("export calm") and not has_unfinished_ripple()
  printed
}

fn expect_same_total() { expect total_line("m") == total_line("calm") }

const adapt_in_small_commits = "adapt m --threshold 999 --batch 2"

test "whatever fails in a ripple, the mesh is valid, and adapt can finish it" with scenarios {
  set_time_limit(120s)
  with_tool(() => {
    prepare_ripple()
    printed = expect_recovery(adapt_in_small_commits, run_with_faults, expect_same_total)
    expect printed == tally(1, 9, 4, commits: 7)
  })
}

test "whichever sync fails, what the next adapt commits survives a power cut" with scenarios {
  good_syncs = each(0..25)  // Opening takes four, as it gives pages back, and each commit three.
  with_tool(() => {
    prepare_ripple()
    printed = expect_recovery(
      adapt_in_small_commits,
      command => run_until_sync_fails(command, good_syncs),
      expect_same_total,
    )
    expect printed == tally(1, 9, 4, commits: 7)
  })
}

test "whatever fails, adapt keeps the cells outside, and can finish its part" with scenarios {
  set_time_limit(120s)

  // The rectangle leaves out the first four cells, and the sharp one at (0, 4).
  command = "adapt m --threshold 999 --batch 3 --within 4,0,60,64"
  with_tool(() => {
    prepare_ripple()
    printed = expect_recovery(command, run_with_faults, () => {
      expect_same_total()
      exported = output("export m")
      for row in ["0,0,2,5,250", "2,0,2,5,250", "0,2,2,5,250", "2,2,2,5,1000", "0,4,4,4,0"] {
        expect exported.contains("\n{row}\n")
      }
    })

    expect printed == tally(3, 6, 4, commits: 5)
    expect output(command) == tally(0, 0, 0, commits: 0)
  })
}

test "whatever fails, fit leaves the old mesh or the field's sums, and can finish" with scenarios {
  set_time_limit(120s)
  with_tool(() => {
    write_file("field", lines_of_patches())
    prepare_ripple()
    before = output("export m")
    printed = expect_recovery(fit_in_small_commits, run_with_faults, () => {
      expect not has_unfinished_ripple()

      // This is read once, since a later power cut may still undo the commit of a killed run.
      exported = output("export m")
      expect exported == before or holds_patches(exported)
    })

    expect printed.lines().all(line => not line.ends_with(" 0"))
    expect holds_patches(output("export m"))
  })
}

fn set_free_bytes(count: Int) {
  main_host().edit_disk(disk => { disk.free_bytes = count })
}

test "whatever room there is, a command that commits nothing takes none from the next" (
  room: u32,
  rewrites: u8,
) with scenarios {
  (command, ending) =
    each(("apply m", ""), ("apply m", "refuse this"), ("adapt m --threshold 1 --batch 999", ""))
  with_tool(() => {
    _ = output("init m --base-level 3 --max-level 4")
    for _ in 0..rewrites % 3 { _ = output("apply m", input: add_to_each_cell()) }
    _ = output("apply m", input: "add 0 0 500\nadd 9 9 500")
    copy_mesh("m", "calm")
    free_bytes = Int(room) % (16 * page.size)
    set_free_bytes(free_bytes)
    fits = run_command("apply calm", input: "add 0 0 1").exit_code == 0

    set_free_bytes(free_bytes)
    has_failed = run_command(command, input: add_to_each_cell() + ending).exit_code != 0
    if fits and has_failed {
      _ = output("apply m", input: "add 0 0 1")
      expect output("export m") == output("export calm")
    }
  })
}

test "an apply that fills the disk doesn't keep out a smaller one" with scenarios {
  with_tool(() => {
    _ = output("init m --base-level 3 --max-level 3")
    set_free_bytes(8 * page.size)
    expect run_command("apply m", input: add_to_each_cell()).exit_code == 4
    _ = output("apply m", input: "add 0 0 1")
    expect output("cell m 0 0") == csv(["0,0,1,3,1"])
  })
}
