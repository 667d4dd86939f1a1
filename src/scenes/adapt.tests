// Adapting a whole mesh, or the part of it that --within names.
import server/scenarios { run_command }
import ./samples { prepare_ripple }
import ./tool { csv, csv_of_words, output, refusal, tally, with_tool }

test "adapt splits both sides of a sharp edge, and nothing that's at the threshold" with scenarios {
  with_tool(() => {
    _ = output("init m --base-level 2 --max-level 3")
    _ = output("apply m", input: "set 0 0 40")
    expect output("adapt m --threshold 40") == tally(0, 0, 0, commits: 0)
    expect output("adapt m --threshold 30 --batch 3") == tally(4, 0, 0, commits: 2)
    expect output("cell m 1 1") == csv(["1,1,1,3,10"])
    expect output("cell m 3 3") == csv(["3,3,1,3,0"])
    expect output("cell m 4 0") == csv(["4,0,2,2,0"])
    expect run_command("adapt m --threshold 0").exit_code == 2
  })
}

test "the largest total survives splits and merges in the widest mesh" with scenarios {
  with_tool(() => {
    largest = Int.max_value()
    _ = output("init m --base-level 1 --max-level 31")
    _ = output("apply m", input: "set 2147483647 2147483647 {largest}")
    before = output("export m")
    _ = output("adapt m --threshold {largest / 100}")
    expect output("export m") != before and output("check m") == "ok\n"

    _ = output("adapt m --threshold {largest}")
    expect output("export m") == before
  })
}

test "a calm mesh merges back to its base level, and no further" with scenarios {
  with_tool(() => {
    _ = output("init m --base-level 1 --max-level 4 --total 4000")
    even = output("export m")
    _ = output("apply m", input: "move 0 0 15 15 900")
    _ = output("adapt m --threshold 2")
    expect output("cell m 7 7").contains("7,7,1,4,")

    _ = output("adapt m --threshold 5000")
    _ = output("apply m", input: "move 15 15 0 0 900")
    expect output("export m") == even
  })
}

const rows_after_parts = """
  0,0,4,2,160 4,0,2,3,25 6,0,2,3,25 4,2,2,3,25 6,2,2,3,25 0,4,2,3,85 2,4,2,3,85 0,6,2,3,85
  2,6,2,3,85 4,4,2,3,25 6,4,2,3,25 4,6,2,3,25 6,6,2,3,25 8,0,4,2,100 12,0,4,2,100 8,4,4,2,100
  12,4,4,2,100 0,8,4,2,100 4,8,4,2,100 0,12,4,2,100 4,12,4,2,100 8,8,4,2,100 12,8,4,2,100
  8,12,4,2,200 12,12,4,2,100
  """

test "adapt splits one part, merges another, and then takes the whole mesh" with scenarios {
  with_tool(() => {
    _ = output("init w --base-level 2 --max-level 4 --total 1600")
    _ = output("apply w", input: "add 0 4 240\nadd 0 0 60\nadd 8 12 100\n")
    expect output("adapt w --threshold 50 --batch 2 --within 2,3,4,3") == tally(5, 2, 0, commits: 4)
    expect run_command("adapt w --threshold 50 --within 8,8,9,8")
      == refusal("some of the rectangle is outside the mesh")
    expect run_command("adapt w --threshold 50 --within 8,8,0,8").exit_code == 2
    expect output("adapt w --threshold 1000 --within 1,0,5,6") == tally(0, 0, 4, commits: 1)
    expect output("export w") == csv_of_words(rows_after_parts)
    expect output("adapt w --threshold 50 --within 0,0,16,16") == tally(15, 2, 0, commits: 1)
  })
}

test "a sharp cell stays whole, with all of its ripple, if that would reach outside"
    with scenarios {
  with_tool(() => {
    prepare_ripple()
    before = output("export m")

    // Only the ripple's three largest cells are outside this.
    expect output("adapt m --threshold 999 --within 0,0,16,16") == tally(0, 0, 0, commits: 0)
    expect output("export m") == before
    expect output("adapt m --threshold 999 --within 0,0,17,17") == tally(1, 9, 0, commits: 1)
  })
}
