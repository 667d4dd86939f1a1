// Reading a field, and fitting a mesh to it.
import server/scenarios { run_command, write_file }
import ../box_lines { Problem }
import ../input { inner_cr }
import ./samples { load_only }
import ./tool {
  csv, csv_of_words, no_field, output, refusal, snapshot, tally, total_line, with_tool,
}

test "fit sets each cell to the field's sum, and commits only if that changes one" with scenarios {
  with_tool(() => {
    _ = output("init m --base-level 1 --max-level 3 --total 400")
    write_file("field", "box 3 3 2 5 10  # four cells\n\n\tbox 0 0 8 8 1\r\nbox 7 0 1 1 0\nend\n#")
    expect output("{load_only} field") == tally(0, 0, 0, commits: 1)
    expect output("export m") == csv(["0,0,4,1,26", "4,0,4,1,26", "0,4,4,1,56", "4,4,4,1,56"])
    expect output("{load_only} field") == tally(0, 0, 0, commits: 0)
    expect output("status m").ends_with("total 164\ncommits 2\n")

    expect output(load_only, input: "end") == tally(0, 0, 0, commits: 1)
    expect total_line("m") == "total 0"
  })
}

test "the old quantities don't count toward the field's total" with scenarios {
  (old_at, new_at) = each((0, 7), (7, 0), (0, 0))
  with_tool(() => {
    largest = Int.max_value()
    _ = output("init m --base-level 1 --max-level 3")
    _ = output("apply m", input: "set {old_at} {old_at} {largest}")
    _ = output(load_only, input: "box {new_at} {new_at} 1 1 {largest - 1}\nbox 7 0 1 1 1")
    expect output("cell m {new_at} {new_at}").ends_with(",{largest - 1}\n")
    expect total_line("m") == "total {largest}" and output("check m") == "ok\n"
  })
}

test "one bad line refuses the whole field" with scenarios {
  (line, message) = each(
    ("set 0 0 1", Problem.not_a_box.message),
    ("BOX 0 0 1 1 1", Problem.not_a_box.message),
    ("box", Problem.not_a_box.message),
    ("box 0 0 1 1", Problem.not_a_box.message),
    ("box 0 0 1 1 1 1", Problem.not_a_box.message),
    ("box 0 0 1 1 1.5", Problem.not_a_box.message),
    ("box 0 0 1 1 9223372036854775808", Problem.not_a_box.message),
    ("box 0 0 0 1 1", Problem.empty_box.message),
    ("box 2 2 1 -1 0", Problem.empty_box.message),
    ("box 0 0 -9223372036854775808 1 1", Problem.empty_box.message),
    ("box -1 0 2 1 1", Problem.box_outside.message),
    ("box 0 -1 1 2 1", Problem.box_outside.message),
    ("box 1 0 4 1 0", Problem.box_outside.message),
    ("box 0 4 1 1 1", Problem.box_outside.message),
    ("box 9223372036854775807 0 9223372036854775807 1 1", Problem.box_outside.message),
    ("box 0 0 1 1 -1", Problem.negative.message),
    ("box 0 0 1 1 9223372036854775807", Problem.too_much.message),
    ("box 0 0 4 4 1152921504606846976", Problem.too_much.message),
    ("box 0 0 1 1 1\rbox 0 0 1 1 1", inner_cr),
  )
  with_tool(() => {
    _ = output("init m --base-level 1 --max-level 2 --total 40")
    before = snapshot()
    expect run_command("fit m --threshold 1", input: "box 3 3 1 1 1\n{line}\nnonsense\n")
      == refusal("line 2: {message}")
    expect snapshot() == before
  })
}

test "a feeder that prints no field leaves the mesh as it was" with scenarios {
  with_tool(() => {
    _ = output("init n --base-level 1 --max-level 3 --total 400")
    expect run_command("fit n --threshold 10", input: "") == refusal(no_field)
    write_file("empty.field", "# box 0 0 1 1 5\n\n \t\r\n# end")
    expect run_command("fit n empty.field --threshold 10 --if-commit 1") == refusal(no_field)
    expect output("status n") == "width 8\nlevels 1 to 3\ncells 4\ntotal 400\ncommits 1\n"

    expect output("fit n --threshold 10", input: "# a field of zeros, on purpose\nend\n")
      == tally(0, 0, 0, commits: 1)
    expect output("fit n --threshold 10", input: "box 7 7 1 1 0") == tally(0, 0, 0, commits: 0)
    expect total_line("n") == "total 0"
  })
}

const fitted_rows = """
  0,0,4,2,0 4,0,4,2,0 0,4,4,2,0 4,4,4,2,0 8,0,2,3,0 10,0,2,3,10 8,2,2,3,0 10,2,2,3,10 12,0,2,3,20
  14,0,2,3,0 12,2,2,3,20 14,2,2,3,0 8,4,2,3,0 10,4,2,3,10 8,6,2,3,0 10,6,2,3,10 12,4,2,3,20
  14,4,2,3,0 12,6,2,3,20 14,6,2,3,0 0,8,4,2,0 4,8,4,2,0 0,12,4,2,0 4,12,4,2,4 8,8,2,3,0
  10,8,2,3,10 8,10,2,3,0 10,10,2,3,10 12,8,2,3,20 14,8,2,3,0 12,10,2,3,20 14,10,2,3,0 8,12,2,3,4
  10,12,2,3,14 8,14,2,3,4 10,14,2,3,14 12,12,1,4,5 13,12,1,4,5 12,13,1,4,7 13,13,1,4,5 14,12,2,3,0
  12,14,1,4,7 13,14,1,4,5 12,15,1,4,5 13,15,1,4,5 14,14,2,3,0
  """

test "fit follows two boxes that overlap, and then merges for an even field" with scenarios {
  with_tool(() => {
    _ = output("init f --base-level 1 --max-level 4 --total 400")
    write_file(
      "wing.field",
      "# two boxes that overlap\nbox 7 13 6 2 2\r\n\nbox 11 0 3 16 5 # to the edge\nend\n",
    )
    expect output("fit f wing.field --threshold 20 --batch 5 --if-commit 1 --require-end")
      == tally(15, 3, 4, commits: 6)
    expect run_command("fit f --threshold 20", input: "box 0 0 1 1 9\nbox 11 0 6 1 0\n")
      == refusal("line 2: some of the box is outside the mesh")
    expect output("export f") == csv_of_words(fitted_rows)
    expect output("fit f --threshold 20", input: "box 0 0 16 16 3") == tally(0, 0, 14, commits: 2)
  })
}

test "fit takes the largest total in the widest mesh" with scenarios {
  with_tool(() => {
    _ = output("init g --base-level 1 --max-level 31 --total 9223372036854775807")
    boxes = "box 0 0 1073741824 1073741824 7\nbox 2147483647 2147483647 1 1 1152921504606846975\n"
    expect output("fit g --threshold 4611686018427387904", input: boxes)
      == tally(4, 0, 0, commits: 2)
    expect output("status g")
      == "width 2147483648\nlevels 1 to 31\ncells 16\ntotal 9223372036854775807\ncommits 3\n"
  })
}

test "fit splits a calm cell just if its quarters differ by more than the threshold"
    with scenarios {
  (boxes, splits, commits) = each(
    ("box 1 1 1 1 10", 0, 1),
    ("box 1 1 1 1 11", 5, 2),  // All four quarters touch that point.
    ("box 0 0 1 1 99\nbox 2 0 1 1 99\nbox 0 2 1 1 99\nbox 2 2 1 1 99", 0, 1),  // This goes unseen.
  )
  with_tool(() => {
    _ = output("init m --base-level 0 --max-level 2")
    expect output("fit m --threshold 10", input: boxes) == tally(splits, 0, 0, commits)
  })
}

test "a ripple stops if a neighbor's true quarters leave its first cell calm" with scenarios {
  with_tool(() => {
    _ = output("init m --base-level 1 --max-level 3")

    // The cell at (4, 2) holds 20, and is sharp beside the 5 in the larger cell at (0, 4). But all
    // of that is in the one quarter that it touches.
    expect output("fit m --threshold 17", input: "box 3 0 5 5 5") == tally(3, 1, 0, commits: 2)
    expect output("cell m 4 2") == csv(["4,2,2,2,20"])
    expect output("cell m 2 4") == csv(["2,4,2,2,5"])
  })
}
