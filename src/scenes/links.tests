// Symbolic links to a mesh's folder, and hard links to its files.
import file_details
import io
import server/scenarios { CommandResult, run_command, start_command, wait, write_file }
import ./samples { Write, run_write, scattered }
import ./tool { change_files, files_of, mesh_files, output, refusal, remove_mesh, with_tool }

fn point_link_at(folder: Path) {
  change_files(() => {
    io.remove("current")
    file_details.make_symlink(folder, "current")
  })
}

test "running and waiting writers keep to their mesh when its link is pointed elsewhere"
    with scenarios {
  second = each("apply FOLDER more", "adapt FOLDER --threshold 30 --batch 1")
  with_tool(() => {
    write_file("more", scattered)
    for folder in ["m", "calm", "other"] {
      _ = output("init {folder} --base-level 2 --max-level 4")
    }

    untouched = output("export other")
    _ = output("apply calm", input: "set 0 0 40")
    _ = output(second.replace("FOLDER", "calm"))

    point_link_at("m")
    running = start_command("apply current")
    wait(1s)
    waiting = start_command(second.replace("FOLDER", "current"))
    wait(1s)
    point_link_at("other")
    running.type_text("set 0 0 40\n")
    running.close_input()
    expect running.wait_for_exit(1m) == 0 and waiting.wait_for_exit(1m) == 0
    expect output("export m") == output("export calm") and output("export other") == untouched
  })
}

// With both of a mesh's files, this is `cp -al`.
fn hard_link(from: Str, to: Str, names: [Text] = mesh_files) {
  change_files(() => {
    io.make_folders("./{to}")
    for name in names {
      file_details.make_hard_link("./{from}/{name}", "./{to}/{name}")
    }
  })
}

fn hard_link_refusal() -> CommandResult {
  refusal("mesh.pages has another hard link, so writing to it could damage another mesh")
}

test "writing to a hard-linked copy leaves the original whole" with scenarios {
  with_tool(() => {
    _ = output("init a --base-level 1 --max-level 3 --total 400")
    original = output("export a")
    hard_link("a", "b")
    results = List.filled_by(2, _ => run_command("apply b", input: "add 0 0 1"))

    expect output("check a") == "ok\n" and output("export a") == original
    expect results.all(result => result == hard_link_refusal())
  })
}

test "no writer changes a file while the pages have another link, and all work once it's gone" (
  history: [Write; 3],
  write: Write,
  is_head_linked: Bool,
) with scenarios {
  with_tool(() => {
    for folder in ["a", "calm"] {
      _ = run_write(:init, folder)
      for earlier in history { _ = run_write(earlier, folder) }
    }

    hard_link("a", "b", if is_head_linked { mesh_files } else { ["mesh.pages"] })
    before = (files_of("a"), files_of("b"))
    for folder in ["a", "b"] {
      has_mesh = folder == "a" or is_head_linked
      no_mesh = refusal("there's no mesh in that folder")
      expected = if has_mesh or write is :init { hard_link_refusal() } else { no_mesh }
      expect run_write(write, folder) == expected
      expect (files_of("a"), files_of("b")) == before
    }

    for command in ["export DIR", "status DIR", "check DIR", "cell DIR 0 0"] {
      expect output(command.replace("DIR", "a")) == output(command.replace("DIR", "calm"))
    }

    remove_mesh("b")
    expect run_write(write, "a") == run_write(write, "calm")
    expect output("export a") == output("export calm")
  })
}

test "a writer sees a hard link that was made while it waited for its turn" with scenarios {
  with_tool(() => {
    _ = output("init a --base-level 1 --max-level 3 --total 400")
    running = start_command("apply a")
    wait(1s)
    waiting = start_command("apply a", piped_input: "add 0 0 1".bytes)
    wait(1s)
    hard_link("a", "b")
    running.close_input()
    expect running.wait_for_exit(1m) == 0 and waiting.wait_for_exit(1m) == 1
    expect waiting.stderr() == hard_link_refusal().stderr
  })
}
