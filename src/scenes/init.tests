// Making a mesh.
import server/scenarios { run_command }
import ./tool { csv, output, refusal, with_tool }

test "the smallest mesh, and the widest with the largest total" with scenarios {
  with_tool(() => {
    _ = output("init dot --base-level 0 --max-level 0")
    expect output("export dot") == csv(["0,0,1,0,0"])

    _ = output("init wide --base-level 0 --max-level 31 --total 9223372036854775807")
    expect output("export wide") == csv(["0,0,2147483648,0,9223372036854775807"])
  })
}

test "init refuses bad levels and an existing mesh, and the rest need a mesh" with scenarios {
  with_tool(() => {
    expect run_command("init m --base-level 3 --max-level 2").exit_code == 2
    expect run_command("init m --base-level 3 --max-level 32").exit_code == 2
    for command in ["export m", "apply m", "adapt m --threshold 1", "fit m --threshold 1"] {
      expect run_command(command) == refusal("there's no mesh in that folder")
    }

    _ = output("init m --base-level 1 --max-level 2")
    expect run_command("init m --base-level 2 --max-level 2")
      == refusal("that folder already has a mesh")
  })
}
