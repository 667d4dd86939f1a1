// Wrong command lines, and the help.
import server/scenarios { CommandResult, run_command, write_file }
import ./tool { csv, files_of, output, total_line, with_tool }

test "--if-commit takes only a whole number" with scenarios {
  number = each("-1", "1.5", "1e0", "one", "''")
  with_tool(() => {
    _ = output("init m --base-level 1 --max-level 3")
    expect run_command("apply m --if-commit {number}", input: "add 0 0 1").exit_code == 2
    expect total_line("m") == "total 0"
  })
}

test "fit needs a threshold, and a batch of at least 1" with scenarios {
  options = each("", "--threshold 0", "--threshold 1 --batch 0", "--threshold 1 --if-commit -1")
  with_tool(() => { expect run_command("fit m {options}").exit_code == 2 })
}

test "a wrong --within is named, before the mesh is looked for" with scenarios {
  value = each(
    "",
    "''",
    "1,2,3",
    "'1, 2,3,4'",
    "-1,0,1,1",
    "0,-1,1,1",
    "8,8,0,8",
    "0,0,1,9223372036854775808",
  )
  with_tool(() => {
    result = run_command("adapt m --threshold 1 --within {value}")
    expect result.exit_code == 2 and result.stdout == "" and result.stderr.contains("--within")
  })
}

test "adapt's help shows --within, and no other command takes it" with scenarios {
  with_tool(() => {
    expect output("adapt --help").contains("--within X,Y,W,H")
    _ = output("init m --base-level 1 --max-level 3")
    for command in ["fit m --threshold 1", "apply m", "export m", "status m", "check m"] {
      expect run_command("{command} --within 0,0,1,1").exit_code == 2
    }
  })
}

test "an option that's given twice is named, and changes nothing" with scenarios {
  (command, option, input) = each(
    ("apply m --if-commit 9 --if-commit 1", "--if-commit", "add 0 0 500\n"),
    ("apply m --require-end --require-end", "--require-end", "add 0 0 500\nend"),
    ("adapt m --within 0,0,4,4 --threshold 10 --within 0,0,4,4", "--within", ""),
    ("adapt m --threshold 10 --within=0,0,4,4 --within 4,4,4,4", "--within", ""),
    ("adapt --threshold=10 m --threshold=10", "--threshold", ""),
    ("adapt m --threshold 10 --batch 64 --batch 64", "--batch", ""),
    ("fit m --threshold 10 --threshold 20", "--threshold", "end"),
    ("fit m --threshold 10 --batch 1 --batch 2", "--batch", "end"),
    ("fit m --threshold 10 --if-commit 1 --if-commit 1", "--if-commit", "end"),
    ("fit m --require-end --threshold 10 --require-end", "--require-end", "end"),
    ("export m --format csv --format svg", "--format", ""),
    ("init new --base-level 1 --max-level 3 --base-level 1", "--base-level", ""),
    ("init new --base-level 1 --max-level 3 --max-level 4", "--max-level", ""),
    ("init new --base-level 1 --max-level 3 --total 0 --total 0", "--total", ""),
  )
  with_tool(() => {
    _ = output("init m --base-level 1 --max-level 3 --total 400")
    before = (files_of("m"), files_of("new"))
    result = run_command(command, input: input)
    expect result.exit_code == 2 and result.stdout == ""
    expect result.stderr.contains("{option} was given twice")
    expect (files_of("m"), files_of("new")) == before
  })
}

// Each option that a command's help lists, with a value if it takes one.
fn options_of(command: Str) -> List<Text> {
  output("{command} --help").lines().filter(line => line.starts_with("  --")).map(line => {
    match line.trim().cut_text("  ").0.cut(' ') {
      (name, none) => "{name}"
      ("--format", _) => "--format csv"
      ("--within", _) => "--within 0,0,1,1"
      (name, _) => "{name} 1"
    }
  })
}

test "each option in any command's help may be given once, and not twice" with scenarios {
  with_tool(() => {
    var tried = 0
    for line in output("--help").lines() {
      if not line.starts_with("  ") or not line.contains(" FOLDER") { continue }
      command = line.trim().cut(' ').0
      options = options_of(command)
      for option in options {
        once = "{command} m {options.join(" ")}"
        expect run_command("{once} {option}") == CommandResult {
          exit_code: 2,
          stderr: "mesh: {option.cut(' ').0} was given twice (see --help)\n",
        }

        expect run_command(once).exit_code is 0 | 1
        tried += 1
      }
    }

    expect tried >= 13
  })
}

test "a value or an operand may be given twice, even one that's named like an option"
    with scenarios {
  with_tool(() => {
    _ = output("init m --base-level 1 --max-level 1")
    expect output("cell m 1 1") == csv(["1,1,1,1,0"])

    write_file("--require-end", "add 0 0 5\nend")
    _ = output("apply m --require-end -- --require-end")
    expect total_line("m") == "total 5"
  })
}
