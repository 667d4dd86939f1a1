# mesh

`mesh` divides a square area into cells that are tiny where something changes quickly and large where
it doesn't, and keeps them on disk. It's for people who study something like the air around an
insect's wing. They need fine cells near the wing, but can't afford them everywhere.

Each cell is a square that holds a whole-number **quantity** of 0 or more, such as an amount of air.
Level 0 is the whole area, and each level halves the side. The mesh keeps to the **size rule**: cells
that touch, even at a corner, never differ by more than one level. A mesh lives in a folder and needn't
fit in memory. It stays valid if the program is killed, and can be exported at any time.

## An example

Build the program with `stet build -o mesh`. Its main job is to fit a mesh to a **field**, which says
how much there is at each point of the area. These commands make an area of 8 by 8 points, fit it to a
field that has 60 at each of two points in its corner, and print the cells:

    $ ./mesh init air --base-level 1 --max-level 3
    $ echo 'box 0 0 2 1 60' | ./mesh fit air --threshold 100
    splits for the threshold 3
    splits for the size rule 1
    merges 0
    commits 2
    $ ./mesh export air
    x,y,side,level,quantity
    0,0,1,3,60
    1,0,1,3,60
    0,1,1,3,0
    1,1,1,3,0
    2,0,1,3,0
    3,0,1,3,0
    2,1,1,3,0
    3,1,1,3,0
    0,2,2,2,0
    2,2,2,2,0
    4,0,2,2,0
    6,0,2,2,0
    4,2,2,2,0
    6,2,2,2,0
    0,4,4,1,0
    4,4,4,1,0

The mesh began as four cells of the **base level**, which is the coarsest that it allows. A **point**
is a square of the **max level**, which is the finest, and coordinates count points from 0. The line
`box 0 0 2 1 60` describes a box at (0, 0) that's 2 wide and 1 high. Cells were split where their
quantities differed by more than the **threshold** of 100, and one more was split to keep the size
rule. The result has the smallest cells at the box, and larger ones away from it:

    +--+--+--+--+-----+-----+
    |60|60|  |  |     |     |
    +--+--+--+--+     |     |
    |  |  |  |  |     |     |
    +--+--+--+--+-----+-----+
    |     |     |     |     |
    |     |     |     |     |
    |     |     |     |     |
    +-----+-----+-----+-----+
    |           |           |
    |           |           |
    |           |           |
    |           |           |
    |           |           |
    |           |           |
    |           |           |
    +-----------+-----------+

To get a picture, run `./mesh export air --format svg > air.svg`. For a larger demo,
`sh examples/wing.sh ./mesh` fits a mesh named `wing` to the air around a wing, and draws it in
wing.svg.

## When cells split and merge

Two commands reshape a mesh. `fit` follows a field, and `adapt` follows the quantities that the cells
already hold. Both go through the cells in the order of the **curve**, a Z-order that takes the four
quarters of every square as top left, top right, bottom left and bottom right.

A cell is **sharp** if its quantity is more than the threshold away from what it would hold at the
density of a cell that it touches, and is **calm** otherwise. The rounding of a split doesn't count:

| A neighbor that holds Q, and is | stands for |
|-|-|
| the same size | Q |
| larger | Q/4, rounded either way |
| smaller | anything from 4Q − 3 to 4Q + 3 |

`adapt` splits a sharp cell in four, and shares its quantity out evenly. Any larger neighbor is split
first, and so are that one's larger neighbors: this is the **ripple**.

`fit` gives each quarter the field's sum over it. A cell needs a split if it's sharp, or if it's
**uneven**: the field's sums over two of its quarters differ by more than the threshold. `fit` takes
the first such cell on the curve, and while the cell in hand touches a larger one, takes the first of
those instead. It splits only the last, and then judges afresh, so it never has an unfinished ripple.

Four quarters are merged if none is sharp, and the merged cell would be neither sharp nor two levels
from a neighbor. Cells of the base level are never merged.

## The commands

Each command takes the mesh's folder, as in `./mesh status air`, and lists its options with `--help`.
A change is saved by a **commit**, which is made whole or not at all.

| Command | What it does |
|-|-|
| `init` | Makes an even grid at the base level, and shares any `--total` among its cells. The max level is at most 31. |
| `fit` | Reads a field from a file or standard input, sets every cell to the field's sum over its square, and then splits and merges to suit the field. |
| `apply` | Reads changes from a file or standard input, and commits all of them or none. A line is `set X Y N`, `add X Y N` (N may be negative) or `move X Y TO_X TO_Y N`, and acts on the cell that covers the point. |
| `adapt` | Splits until every sharp cell is at the max level, and then merges all that it can. `--within X,Y,W,H` keeps it to one part of the mesh. |
| `cell`, `export` | Print the cell at one point, or all of the cells in the order of the curve, as `x,y,side,level,quantity`. `export --format svg` draws them instead. |
| `status` | Prints the levels, the number of cells, the total, the number of commits, and any ripple that's unfinished. |
| `check` | Reads every cell, and checks the cover, the total and the size rule. |

In the input of `fit` and `apply`, `#` begins a comment, and a line `end` may close the input, to show
that the program which fed it didn't die partway.

`fit` and `adapt` both need a `--threshold`, and print the four counts that the example shows. They
commit after every `--batch` splits or merges (64 by default), and `adapt` does so even in the middle
of a ripple. If either is killed, run it again, and it ends with the same mesh.

Commands that write take turns. The others can run at any time, and see one whole commit. They
never wait for a writer, even one that's suspended, and no writer waits for them.

The exit code is 1 for a refusal, 2 for a wrong command line, 3 for a damaged mesh and 4 for a file
that can't be read or written. An option that's given twice makes a wrong command line, even with the
same value.

### Fitting a field

A line `box X Y W H D` adds D to each point from X to X+W−1 and from Y to Y+H−1. Boxes come
in any order, and add up where they overlap. The field is 0 elsewhere. Each box has to be inside the
mesh, with W and H at least 1 and D at least 0, and the field's total can't be over 2^63 − 1. One bad
line refuses the whole field. The field replaces the old quantities, and isn't stored, so a later
`adapt` still shares evenly.

Input that has neither a box nor an `end` line is refused, and blank lines and comments count as
neither. For a field of zeros, give a lone `end`, or a box whose D is 0. **Only `--require-end` catches
a feeder that dies after its first box.** Without it, the boxes so far are taken for the whole field.

To load a grid of whole numbers, with a row to a line and commas between them, make a box of each.
This is for a grid of up to 1024 by 1024:

    ./mesh init picture --base-level 4 --max-level 10
    awk -F, '{ for (i = 1; i <= NF; i++) print "box", i - 1, NR - 1, 1, 1, $i }
      END { print "end" }' grid.csv | ./mesh fit picture --threshold 100 --require-end

### Adapting one part

`adapt --within X,Y,W,H` names the points from X to X+W−1 and from Y to Y+H−1. A cell is
**inside** if it shares a point with that rectangle, and **outside** otherwise, even if it touches the
edge. Only cells inside are split, and quarters are merged only if all four are inside. Each new
quarter is inside or outside by its own points. Cells outside stay as they are, but still count as
neighbors. This refines the demo's wing, and keeps its wake:

    ./mesh adapt wing --threshold 500 --within 0,0,576,1024

**A sharp cell inside stays whole if its ripple would reach a cell outside,** and none of that ripple
is made. So some cells near the rectangle's edge may be left sharp, as 13 are in the demo, and nothing
that's printed says so. To have them split, widen the rectangle to take in their larger neighbors.

The rectangle is written with no spaces. X and Y are at least 0, and W and H are at least 1. If any of
the rectangle is outside the mesh, `adapt` is refused. The rectangle isn't stored, so give it again
after a kill, or the whole mesh is adapted.

### Feeding `apply` and `fit` safely

What's said here of `apply` goes for `fit` too.

`apply --if-commit N` is refused unless N is the `commits` that `status` would print when `apply`
gets its turn to write. Use it for changes that you work out from an export, and run `status` before
`export`, so that a commit between the two leads to a refusal.

`apply --require-end` refuses input that has no `end` line, so nothing is committed if the feeder
dies partway. Have the feeder print `end` only once all of its work has succeeded. With or without
the option, only blank lines and comments may follow `end`. examples/wing.sh uses both options.

Lines end in LF or CR LF, and the last needs no ending. A line is refused if a CR in it has anything
but blank space after it, even in a comment.

### Copying a mesh

Copy the whole folder, byte for byte, while nothing is writing to it. `flock` makes sure of that, by
taking a turn as a writer does. This backs up `air`, and can be run again and again:

    flock air/ sh -ec '
      rm -rf backup.new
      cp -a air/. backup.new
      ./mesh check backup.new
      sync backup.new/mesh.* backup.new
      if [ -e backup ]; then rm -rf backup.old; mv backup backup.old; fi
      mv backup.new backup
      sync .'

If it succeeds, `backup` holds the latest commit, and `backup.old` the backup before. If it fails or is
killed, `backup` is still whole, and is the earlier backup or the new one. Only a stop between the two
`mv`s leaves no `backup`, and the earlier one is then in `backup.old`. Running it again mends that.

Don't copy a mesh with hard links, as `cp -al` does. While mesh.pages has another hard link, `init`,
`apply`, `adapt` and `fit` refuse both folders, and the other commands still work. To part the two,
copy one as above and then remove it.

Linking or swapping a mesh's files under a running writer isn't covered, and can destroy both meshes.

## Limits

**`init` writes 4^N cells for base level N, however many that is.** So a mistyped level can fill the
disk. If you stop such an `init`, remove its folder to get the room back.

**`fit` can miss a whole shape that's centered in a cell.** With levels 0 to 10,
`box 412 500 200 24 1000` leaves one cell, even at threshold 1. Any detail that leaves a calm cell's
quarters even goes unseen like that. A fine checkerboard, or the same spike in each quarter, counts in
the cell's quantity but doesn't split it. A higher base level looks closer.

**The SVG's shades run from the thinnest cell to the densest, however close those are.** So a cell
that holds 1,001 among others that hold 1,000 is drawn in the deepest red.

### Time and memory

A mesh of 17 million cells took 310 MB. On it, `init` took 4 s, `export` 1 s, `check` 11 s, an
`adapt` of 190,000 splits 25 s, and a `fit` of one box 35 s, each in under 25 MB of memory.
`adapt --within` still reads every cell, which took 5 s.

A field is held in memory, and the mesh isn't. A box of 1 by 1 is a **dot**, and costs about 50
bytes, or up to 120 among many larger boxes. Any other box costs up to about 400 bytes, and about 120
in a grid, where boxes share their corners. Each of these fields has a million boxes:

| Field | Mesh | Time | Memory |
|-|-|-|-|
| Pixels of noise | Split down to every pixel, in 5,500 commits | 5 s, or 3 s with a larger `--batch` | 55 MB |
| Scattered dots | 17 million cells | 30 to 35 s, as for `apply` and then `adapt` | 55 MB |
| Larger boxes, scattered | A million cells | 4 to 6 s | 400 MB |
| Larger boxes, scattered | 17 million cells | 2 to 8 minutes | 400 MB |

**A field is still slow if it has very many scattered boxes that are larger than 1 by 1, and the mesh
has millions of cells.** That goes for boxes of 3 by 3 as much as for huge ones, since the time for
each cell grows with the square root of their number. Give small boxes as dots instead.

## How it's stored

The cells are in the file mesh.pages, in a B+ tree of checksummed 4 KB pages, in the order of the
curve. A commit writes its changes to free pages, syncs them, and then replaces a small file called
the head, so a crash needs no recovery. Each link to a page has a stamp that's part of the page's
checksum, so a page from another history doesn't pass.

## What's proved, and what's tested

NOTES.md numbers the rules that must always hold, and this section says how each is checked. What's
**proved** holds for every input. What's **tested** has been tried on chosen and random cases, often
against a slow model that shares no code with the program. `stet prove --thorough` checks the proofs,
and `stet test --thorough --scripts` runs the tests.

The proofs cover the steps that change a mesh, and the order in which a command locks, reads and
commits. Three jobs around them are only tested, so every rule below relies on those tests:
- Storing the cells is tested by comparing the page tree with a plain list. The proofs assume that the
  tree returns only cells that it holds, and makes just the changes that it's asked to. So it's
  tested, and not proved, that the mesh on disk is valid after a kill.
- Parsing the command line and the input is tested, and so is acting on every line that's read.
- Printing the answers is tested, including exports.

### Rules 1 to 3: the size rule, the cover and the total

- **Proved:** A split, a merge or a change of quantity keeps a valid mesh valid: each point is covered
  once, touching cells are within one level, none is coarser than the base level, and the recorded
  count and total are those of the cells. After `init`, nothing else replaces a cell.
- **Proved:** A split or a merge keeps the total. `set`, `add` and `move` change just the cells at
  their points, by the amounts given, and the total by just that much.
- **Proved:** Looking up a point gives a cell that covers it, and looking up a cell's neighbors misses
  none. The curve visits each point once.
- **Tested:** `init` makes a valid mesh, and a commit saves the count and the total with the cells.
  `apply` matches the model, and gives the right reason for a refusal.
- **Tested:** `check` finds a gap, a wrong total or a steep step. It doesn't find neighbors in the way
  that `adapt` does, and the points that it looks at are proved to reach every larger neighbor.
- **Checked as it runs:** The cells that a step replaces are in the tree, and cover the same stretch
  of the curve as the new ones.

### Rule 4: no cell is split without need

- **Proved:** `adapt` splits a cell only if it's sharp, or is in the ripple of a cell that's sharp.
  `fit` does the same, but for cells that are sharp or uneven. That's judged at the time of the split,
  by this run's threshold.
- **Proved:** Both merge four quarters only if "When cells split and merge" allows it, at that time
  and by this run's threshold. So they never merge quarters that differ by more than the threshold.
- **Tested:** `adapt` misses no split or merge, when it's compared with the model down to level 31.
  `fit` takes just the steps that are described above, in their order. Each of its commits is compared
  with the model, at level 4 for random fields and at level 31 for a spike.

### Rule 5: each cell that `fit` commits holds the field's sum

- **Proved:** Any quantity that `fit` loads, or gives to a new quarter, is what it has worked out as
  the field's sum over that square.
- **Proved:** The checks of a box, and of the field's total, refuse just what breaks the limits in
  "Fitting a field".
- **Tested:** Every cell is loaded, and the sums are right. They're compared with a plain sum over the
  boxes, down to level 31 and up to the largest total.
- **Checked as it runs:** The quarters that `fit` works out add up to their cell.

### Rule 6: `adapt --within` leaves the outside alone

- **Proved:** It never merges a cell that's outside its rectangle, changes that cell's quantity, or
  begins a ripple from it. A cell counts as inside just if it shares a point with the rectangle.
  Nothing is committed unless all of the rectangle is in the mesh.
- **Tested:** It reads its rectangle correctly, begins a ripple just if all of that is inside, and
  misses no other split or merge. It's compared with the model at level 4, where the cells outside are
  checked after each commit, and at level 31 for the longest ripple. A rectangle over the whole mesh
  gives the same steps as none.
- **Checked as it runs:** Each cell that it splits is inside. That a ripple never splits a cell
  outside isn't proved.

### Rule 7: a killed `adapt` or `fit` can be run again

- **Proved:** `fit` never asks a commit to record an unfinished ripple.
- **Tested:** `adapt`, `adapt --within` and `fit` each give the same mesh however often they're
  stopped. That's tried down to level 4, and for `adapt` the cover, the total and the size rule are
  checked after each commit. `fit` clears a ripple that `adapt` left.
- **Tested:** After a finished run, the same command changes nothing, and after a `fit`, nor does
  `adapt`.

### Rule 8: commits are whole, and survive kills and power cuts

- **Proved:** `apply` and `fit` commit only when they have read all of their input, and never after a
  refused line.
- **Proved:** A commit syncs the page file before it saves the head, and writes no page after that
  sync.
- **Proved:** A writer saves the head again when it opens a mesh, in case the last writer died while
  saving it. Until then, it cuts off no page that the head counts.
- **Tested:** Commits survive kills, power cuts and disk errors in simulation, and real kills of the
  program. A command that fills the disk doesn't keep out a smaller one.

### Rule 9: readers see one commit, and never wait

- **Proved:** Opening a mesh takes a lock before it reads the head. A writer's lock is exclusive, and
  the readers' lock is only ever taken as shared.
- **Proved:** The only lock that a command waits for is the writers' turn, and `cell`, `export`,
  `status` and `check` never ask for it, or open a file to write.
- **Tested:** Readers and writers can run at once. They hold their locks to the end, and no page is
  reused while a reader may need it. With a writer suspended at any one of its file operations, every
  reader finishes and shows a whole commit. With a reader suspended, writers finish.

### Rule 10: damage is reported

- **Tested:** Damage to the head or to a page in use is reported. The tests try a changed byte, a cut
  file, a head from another mesh, a page from a copy that was changed apart, and a page that a lost
  write left in place.
- **Checked as it runs:** Each page has the right checksum as it's read, the head matches the root
  page, and every stored cell is a square of the grid.

### Rule 11: a hard-linked mesh isn't harmed

- **Proved:** No command opens a file to write, or saves the head, until it has its turn and has then
  seen that mesh.pages has no other hard link. A command opens its folder just once, and reaches the
  mesh's files only through that.
- **Tested:** A hard-linked mesh can be read, and can be written again once the other link is gone.

### Rule 12: `--if-commit N` builds only on commit N

- **Proved:** `apply` and `fit` commit only if the mesh was at commit N when they opened it to write.
- **Tested:** They accept the number that `status` prints, and no writer gets in after that check.

### Rule 13: `--require-end` refuses cut input, and `fit` refuses empty input

- **Proved:** With `--require-end`, `apply` and `fit` commit only if the input had an `end` line.
- **Proved:** `fit` commits only if it has accepted a line that's more than blank space and a comment.
- **Tested:** `fit` accepts only a box or `end` as such a line. Input that's cut at any byte before
  its `end` is refused with `--require-end`. Any change after `end` is refused, and no mix of line
  endings hides a change.

### Rule 14: a backup is never lost

- **Tested:** The backup recipe is run as it's shown above, with each of its steps failing or killed.
  It isn't tested with power cuts.

### Other tests

The example above is run as it's shown. Over dots that are scattered in several ways, `fit` has to
give the same mesh as `apply` and `adapt`, in at most twice their time. slow/dots.sh tries a million
dots, and has to be run by hand.

## Finding your way in the source

| To find | Look in src/ at |
|-|-|
| The command line, what each command does, and the exit codes | command_line.stet, commands.stet and main.stet |
| How input is read | input.stet, then changes.stet for `apply` and box_lines.stet for `fit` |
| When cells split and merge | rules.stet, then adapt.stet and fit.stet, which share steps.stet and sweep.stet |
| A field's sums | field.stet, which adds up corners.stet and dots.stet |
| What makes a mesh valid | guarantees.stet for the proofs, and audit.stet for `check` |
| How cells are stored | mesh.stet, then tree.stet, pager.stet and page.stet |
| The tests of the whole command, by subject | scenes/, whose helpers are in tool.tests and samples.tests |
| The slow model | model.tests |

A module's own tests are beside it, and the scripts in test/ run the built program.
