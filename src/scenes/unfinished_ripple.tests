// What each command does with a ripple that an adapt left unfinished.
import server/scenarios { run_command }
import ./samples { cut_ripple_short, load_only }
import ./tool {
  has_unfinished_ripple, no_field, output, refusal, snapshot, squares_of, tally, with_tool,
}

test "a ripple that was cut short shows in status" with scenarios {
  with_tool(() => {
    cut_ripple_short()
    expect output("status m").ends_with("unfinished ripple from 2 2\n")
    expect output("check m") == "ok\n"
  })
}

test "an apply that commits drops an unfinished ripple, and a refused one leaves it"
    with scenarios {
  with_tool(() => {
    cut_ripple_short()
    unfinished = output("status m")
    for (command, input) in [
      ("apply m", "add 0 0 1\nnonsense"),
      ("apply m", "add 0 0 1\nend\nend"),
      ("apply m --require-end", "add 0 0 1"),
      ("apply m --if-commit 1", "add 0 0 1"),
    ] {
      expect run_command(command, input: input).exit_code == 1
      expect output("status m") == unfinished
    }

    _ = output("apply m", input: each("", "add 0 0 1"))
    expect unfinished.contains("unfinished") and not has_unfinished_ripple()
  })
}

test "fit's loading drops an unfinished ripple, even if that's all, and a refusal leaves it"
    with scenarios {
  with_tool(() => {
    cut_ripple_short()
    unfinished = output("status m")
    expect run_command(load_only, input: "box 0 0 1 1 1\nnonsense").exit_code == 1
    expect run_command(load_only, input: "") == refusal(no_field)
    expect output("status m") == unfinished and unfinished.contains("unfinished")

    // This field has each cell's quantity in its corner.
    boxes = squares_of(output("export m")).map(it => "box {it.x} {it.y} 1 1 {it.quantity}\n")
    expect output("{load_only} --batch 999", input: boxes.join("")).ends_with("commits 2\n")
    expect not has_unfinished_ripple()
  })
}

test "a rectangle that leaves the mesh is refused, and an unfinished ripple stays" with scenarios {
  largest = Int.max_value()
  with_tool(() => {
    cut_ripple_short()
    before = snapshot()
    for value in ["0,0,65,64", "0,1,64,64", "64,0,1,1", "{largest},{largest},{largest},{largest}"] {
      expect run_command("adapt m --threshold 999 --within {value}")
        == refusal("some of the rectangle is outside the mesh")
      expect snapshot() == before
    }
  })
}

test "an unfinished ripple is taken up only if it began inside, and the rest of it is inside"
    with scenarios {
  (value, printed) = each(
    ("0,0,17,17", tally(1, 8, 0, commits: 1)),
    ("2,0,30,2", tally(2, 1, 0, commits: 1)),  // These are for the sharp cell at (4, 0).
    ("0,0,2,2", tally(0, 0, 0, commits: 1)),
    ("2,2,2,2", tally(0, 0, 0, commits: 1)),
  )
  with_tool(() => {
    cut_ripple_short()
    expect output("adapt m --threshold 999 --within {value}") == printed
    expect not has_unfinished_ripple()
    expect output("cell m 2 2").contains("2,2,2,") == (value != "0,0,17,17")
    expect output("adapt m --threshold 999 --within {value}") == tally(0, 0, 0, commits: 0)
  })
}
