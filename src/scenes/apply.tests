// Setting, adding and moving quantities.
import server/scenarios { run_command, write_file }
import ../changes
import ./tool { csv, output, refusal, with_tool }

test "apply sets, adds and moves" with scenarios {
  with_tool(() => {
    _ = output("init m --base-level 1 --max-level 2 --total 40")
    write_file("changes", "set 0 0 7  # a comment\n\nadd 3 1 5\r\nadd 1 2 -10\nmove 3 3 0 3 4")
    expect output("apply m changes") == ""
    expect output("export m") == csv(["0,0,2,1,7", "2,0,2,1,15", "0,2,2,1,4", "2,2,2,1,6"])
    expect output("status m").contains("total 32\ncommits 2\n")

    _ = output("apply m", input: "move 2 0 3 1 15\n")
    expect output("cell m 3 0") == csv(["2,0,2,1,15"])
    expect run_command("cell m 4 0") == refusal("the point is outside the mesh")
  })
}

test "one bad line refuses the whole input" with scenarios {
  (line, problem) = each(
    ("put 0 0 1", changes.Problem.not_a_change),
    ("box 0 0 1 1 1", changes.Problem.not_a_change),
    ("set 0 0", changes.Problem.not_a_change),
    ("set 0 0 1.5", changes.Problem.not_a_change),
    ("set 0 0 9223372036854775808", changes.Problem.not_a_change),
    ("set -1 0 1", changes.Problem.outside),
    ("move 0 0 0 4 1", changes.Problem.outside),
    ("set 0 0 -1", changes.Problem.negative),
    ("move 0 0 3 3 -1", changes.Problem.negative),
    ("add 0 0 -11", changes.Problem.not_enough),
    ("add 0 0 -9223372036854775808", changes.Problem.not_enough),
    ("move 0 0 0 0 11", changes.Problem.not_enough),
    ("add 0 0 9223372036854775767", changes.Problem.too_much),
    ("set 0 0 9223372036854775807", changes.Problem.too_much),
  )
  with_tool(() => {
    _ = output("init m --base-level 1 --max-level 2 --total 40")
    before = output("export m")
    expect run_command("apply m", input: "add 3 3 1\n{line}\n")
      == refusal("line 2: {problem.message}")
    expect output("export m") == before
  })
}
