// Exporting a picture. The tests of every other subject read the table.
import server/scenarios
import ./tool { output, with_tool }

test "a picture has a square for each cell, shaded by its density" with scenarios {
  with_tool(() => {
    _ = output("init m --base-level 1 --max-level 3")
    expect output("export m --format svg").count("hsl(55,90%,95%)") == 4

    _ = output("apply m", input: "set 4 0 16")
    picture = output("export m --format svg")
    expect picture.contains(`viewBox="0 0 8 8"`) and picture.count("<rect") == 4
    expect picture.contains(`<rect x="4" y="0" width="4" height="4" fill="hsl(0,90%,45%)"/>`)
  })
}
