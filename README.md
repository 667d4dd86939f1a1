# mesh

`mesh` divides a square area into cells that are tiny where something changes quickly and large where
it doesn't, and keeps them on disk. It's for people who study something like the air around an
insect's wing. They need fine cells near the wing, but can't afford them everywhere.

Each cell is a square that holds a whole-number **quantity** of 0 or more, such as an amount of air.
Level 0 is the whole area, and each level halves the side. The mesh keeps to the **size rule**: cells
that touch, even at a corner, never differ by more than one level. A mesh lives in a folder and needn't
fit in memory. It stays valid if the program is killed, and can be exported at any time.

## An example

Build the program with `stet build -o mesh`. Its main job is to fit a mesh to a **field**, which says
how much there is at each point of the area. These commands make an area of 8 by 8 points, fit it to a
field that has 60 at each of two points in its corner, and print the cells:

    $ ./mesh init air --base-level 1 --max-level 3
    $ echo 'box 0 0 2 1 60' | ./mesh fit air --threshold 100
    splits for the threshold 3
    splits for the size rule 1
    merges 0
    commits 2
    $ ./mesh export air
    x,y,side,level,quantity
    0,0,1,3,60
    1,0,1,3,60
    0,1,1,3,0
    1,1,1,3,0
    2,0,1,3,0
    3,0,1,3,0
    2,1,1,3,0
    3,1,1,3,0
    0,2,2,2,0
    2,2,2,2,0
    4,0,2,2,0
    6,0,2,2,0
    4,2,2,2,0
    6,2,2,2,0
    0,4,4,1,0
    4,4,4,1,0

The mesh began as four cells of the **base level**, which is the coarsest that it allows. A **point**
is a square of the **max level**, which is the finest, and coordinates count points from 0. The line
`box 0 0 2 1 60` describes a box at (0, 0) that's 2 wide and 1 high. Cells were split where their
quantities differed by more than the **threshold** of 100, and one more was split to keep the size
rule. The result has the smallest cells at the box, and larger ones away from it:

    +--+--+--+--+-----+-----+
    |60|60|  |  |     |     |
    +--+--+--+--+     |     |
    |  |  |  |  |     |     |
    +--+--+--+--+-----+-----+
    |     |     |     |     |
    |     |     |     |     |
    |     |     |     |     |
    +-----+-----+-----+-----+
    |           |           |
    |           |           |
    |           |           |
    |           |           |
    |           |           |
    |           |           |
    |           |           |
    +-----------+-----------+

To get a picture, run `./mesh export air --format svg > air.svg`. For a larger demo,
`sh examples/wing.sh ./mesh` fits a mesh named `wing` to the air around a wing, and draws it in
wing.svg.

## When cells split and merge

Two commands reshape a mesh. `fit` follows a field, and `adapt` follows the quantities that the cells
already hold. Both go through the cells in the order of the **curve**, a Z-order that takes the four
quarters of every square as top left, top right, bottom left and bottom right.

A cell is **sharp** if its quantity is more than the threshold away from what it would hold at the
density of a cell that it touches, and is **calm** otherwise. The rounding of a split doesn't count:

| A neighbor that holds Q, and is | stands for |
|-|-|
| the same size | Q |
| larger | Q/4, rounded either way |
| smaller | anything from 4Q − 3 to 4Q + 3 |

`adapt` splits a sharp cell in four, and shares its quantity out evenly. Any larger neighbor is split
first, and so are that one's larger neighbors: this is the **ripple**.

`fit` gives each quarter the field's sum over it. A cell needs a split if it's sharp, or if it's
**uneven**: the field's sums over two of its quarters differ by more than the threshold. `fit` takes
the first such cell on the curve, and while the cell in hand touches a larger one, takes the first of
those instead. It splits only the last, and then judges afresh, so it never has an unfinished ripple.

Four quarters are merged if none is sharp, and the merged cell would be neither sharp nor two levels
from a neighbor. Cells of the base level are never merged.

## The commands

Each command takes the mesh's folder, as in `./mesh status air`, and lists its options with `--help`.
A change is saved by a **commit**, which is made whole or not at all.

| Command | What it does |
|-|-|
| `init` | Makes an even grid at the base level, and shares any `--total` among its cells. The max level is at most 31. |
| `fit` | Reads a field from a file or standard input, sets every cell to the field's sum over its square, and then splits and merges to suit the field. |
| `apply` | Reads changes from a file or standard input, and commits all of them or none. A line is `set X Y N`, `add X Y N` (N may be negative) or `move X Y TO_X TO_Y N`, and acts on the cell that covers the point. |
| `adapt` | Splits until every sharp cell is at the max level, and then merges all that it can. `--within X,Y,W,H` keeps it to one part of the mesh. |
| `cell`, `export` | Print the cell at one point, or all of the cells in the order of the curve, as `x,y,side,level,quantity`. `export --format svg` draws them instead. |
| `status` | Prints the levels, the number of cells, the total, the number of commits, and any ripple that's unfinished. |
| `check` | Reads every cell, and checks the cover, the total and the size rule. |

In the input of `fit` and `apply`, `#` begins a comment, and a line `end` may close the input, to show
that the program which fed it didn't die partway.

`fit` and `adapt` both need a `--threshold`, and print the four counts that the example shows. They
commit after every `--batch` splits or merges (64 by default), and `adapt` does so even in the middle
of a ripple. If either is killed, run it again, and it ends with the same mesh.

Commands that write take turns. The others can run at any time, and see one whole commit. They
never wait for a writer, even one that's suspended, and no writer waits for them.

The exit code is 1 for a refusal, 2 for a wrong command line, 3 for a damaged mesh and 4 for a file
that can't be read or written. An option that's given twice makes a wrong command line, even with the
same value.

### Fitting a field

A line `box X Y W H D` adds D to each point from X to X+W−1 and from Y to Y+H−1. Boxes come
in any order, and add up where they overlap. The field is 0 elsewhere. Each box has to be inside the
mesh, with W and H at least 1 and D at least 0, and the field's total can't be over 2^63 − 1. One bad
line refuses the whole field. The field replaces the old quantities, and isn't stored, so a later
`adapt` still shares evenly.

Input that has neither a box nor an `end` line is refused, and blank lines and comments count as
neither. For a field of zeros, give a lone `end`, or a box whose D is 0. **Only `--require-end` catches
a feeder that dies after its first box.** Without it, the boxes so far are taken for the whole field.

To load a grid of whole numbers, with a row to a line and commas between them, make a box of each.
This is for a grid of up to 1024 by 1024:

    ./mesh init picture --base-level 4 --max-level 10
    awk -F, '{ for (i = 1; i <= NF; i++) print "box", i - 1, NR - 1, 1, 1, $i }
      END { print "end" }' grid.csv | ./mesh fit picture --threshold 100 --require-end

### Adapting one part

`adapt --within X,Y,W,H` names the points from X to X+W−1 and from Y to Y+H−1. A cell is
**inside** if it shares a point with that rectangle, and **outside** otherwise, even if it touches the
edge. Only cells inside are split, and quarters are merged only if all four are inside. Each new
quarter is inside or outside by its own points. Cells outside stay as they are, but still count as
neighbors. This refines the demo's wing, and keeps its wake:

    ./mesh adapt wing --threshold 500 --within 0,0,576,1024

**A sharp cell inside stays whole if its ripple would reach a cell outside,** and none of that ripple
is made. So some cells near the rectangle's edge may be left sharp, as 13 are in the demo, and nothing
that's printed says so. To have them split, widen the rectangle to take in their larger neighbors.

The rectangle is written with no spaces. X and Y are at least 0, and W and H are at least 1. If any of
the rectangle is outside the mesh, `adapt` is refused. The rectangle isn't stored, so give it again
after a kill, or the whole mesh is adapted.

### Feeding `apply` and `fit` safely

What's said here of `apply` goes for `fit` too.

`apply --if-commit N` is refused unless N is the `commits` that `status` would print when `apply`
gets its turn to write. Use it for changes that you work out from an export, and run `status` before
`export`, so that a commit between the two leads to a refusal.

`apply --require-end` refuses input that has no `end` line, so nothing is committed if the feeder
dies partway. Have the feeder print `end` only once all of its work has succeeded. With or without
the option, only blank lines and comments may follow `end`. examples/wing.sh uses both options.

Lines end in LF or CR LF, and the last needs no ending. A line is refused if a CR in it has anything
but blank space after it, even in a comment.

### Copying a mesh

Copy the whole folder, byte for byte, while nothing is writing to it. `flock` makes sure of that, by
taking a turn as a writer does. This backs up `air`, and can be run again and again:

    flock air/ sh -ec '
      rm -rf backup.new
      cp -a air/. backup.new
      ./mesh check backup.new
      sync backup.new/mesh.* backup.new
      if [ -e backup ]; then rm -rf backup.old; mv backup backup.old; fi
      mv backup.new backup
      sync .'

If it succeeds, `backup` holds the latest commit, and `backup.old` the backup before. If it fails or is
killed, `backup` is still whole, and is the earlier backup or the new one. Only a stop between the two
`mv`s leaves no `backup`, and the earlier one is then in `backup.old`. Running it again mends that.

Don't copy a mesh with hard links, as `cp -al` does. While mesh.pages has another hard link, `init`,
`apply`, `adapt` and `fit` refuse both folders, and the other commands still work. To part the two,
copy one as above and then remove it.

Linking or swapping a mesh's files under a running writer isn't covered, and can destroy both meshes.

## Limits

**`init` writes 4^N cells for base level N, however many that is.** So a mistyped level can fill the
disk. If you stop such an `init`, remove its folder to get the room back.

**`fit` can miss a whole shape that's centered in a cell.** With levels 0 to 10,
`box 412 500 200 24 1000` leaves one cell, even at threshold 1. Any detail that leaves a calm cell's
quarters even goes unseen like that. A fine checkerboard, or the same spike in each quarter, counts in
the cell's quantity but doesn't split it. A higher base level looks closer.

**The SVG's shades run from the thinnest cell to the densest, however close those are.** So a cell
that holds 1,001 among others that hold 1,000 is drawn in the deepest red.

### Time and memory

A mesh of 17 million cells took 310 MB. On it, `init` took 4 s, `export` 1 s, `check` 11 s, an
`adapt` of 190,000 splits 25 s, and a `fit` of one box 35 s, each in under 25 MB of memory.
`adapt --within` still reads every cell, which took 5 s.

A field is held in memory, and the mesh isn't. A box of 1 by 1 is a **dot**, and costs about 50
bytes, or up to 120 among many larger boxes. Any other box costs up to about 400 bytes, and about 120
in a grid, where boxes share their corners. Each of these fields has a million boxes:

| Field | Mesh | Time | Memory |
|-|-|-|-|
| Pixels of noise | Split down to every pixel, in 5,500 commits | 5 s, or 3 s with a larger `--batch` | 55 MB |
| Scattered dots | 17 million cells | 30 to 35 s, as for `apply` and then `adapt` | 55 MB |
| Larger boxes, scattered | A million cells | 4 to 6 s | 400 MB |
| Larger boxes, scattered | 17 million cells | 2 to 8 minutes | 400 MB |

**A field is still slow if it has very many scattered boxes that are larger than 1 by 1, and the mesh
has millions of cells.** That goes for boxes of 3 by 3 as much as for huge ones, since the time for
each cell grows with the square root of their number. Give small boxes as dots instead.

## How it's stored

The cells are in a B+ tree of checksummed 4 KB pages, in Z-order. A commit writes its changes to free
pages, syncs them, and then replaces a small head file, so a crash needs no recovery. Each link to a
page has a stamp that's part of the page's checksum, so a page from another history doesn't pass.

## What's proved, and what's tested

The proofs cover the steps that change a mesh, and the order in which a command locks, reads and
commits. Three jobs around them are only tested, so every rule below relies on those tests:
- Storing the cells. The proofs assume that the page tree returns only cells that it holds, and makes
  just the changes that it's asked to. So it's tested, and not proved, that the mesh on disk is valid
  after a kill.
- Parsing the command line and the input, and acting on every line that's read.
- Printing the answers, including exports.

Proved about cells:
- A split, a merge or a change of quantity keeps a valid mesh valid: each point is covered once,
  touching cells are within one level, none is coarser than the base level, and the recorded count
  and total are those of the cells. After `init`, nothing else replaces a cell.
- A split or a merge keeps the total.
- Looking up a point gives a cell that covers it, and looking up a cell's neighbors misses none.
- The curve visits each point once.
- `adapt` splits a cell only if it's sharp, or is in the ripple of a cell that's sharp. That's judged
  at the time of the split, by this run's threshold.
- `fit` does the same, but for cells that are sharp or uneven.
- Any quantity that `fit` loads, or gives to a new quarter, is what it has worked out as the field's
  sum over that square. That the sums are right, and that every cell is loaded, are only tested.
- `adapt` and `fit` merge four quarters only if the rule above allows it, at that time and by this
  run's threshold. So they never merge quarters that differ by more than the threshold.
- `adapt --within` never merges a cell that's outside its rectangle, changes that cell's quantity, or
  begins a ripple from it. That a ripple never splits a cell outside is checked before each split.
- A cell counts as inside just if it shares a square with the rectangle.
- `set`, `add` and `move` change just the cells at their points, by the amounts given, and the total
  by just that much.

Proved about input and commits:
- `apply` and `fit` commit only when they have read all of their input, and never after a refused
  line.
- With `--require-end`, they commit only if the input had an `end` line.
- `fit` commits only if it has accepted a line that's more than blank space and a comment. That it
  accepts only a box or `end` there is only tested.
- With `--if-commit N`, they commit only if the mesh was at commit N when they opened it to write.
- The checks of a box, and of the field's total, refuse just what breaks the limits in "Fitting a
  field".
- `adapt --within` commits nothing unless all of its rectangle is in the mesh.
- `fit` never asks a commit to record an unfinished ripple. That it clears one which `adapt` left is
  only tested.
- A commit syncs the page file before it saves the head, and writes no page after that sync.
- A command opens its folder just once, and reaches the mesh's files only through that.
- No command opens a file to write, or saves the head, until it has its turn and has then seen that
  mesh.pages has no other hard link.
- Opening a mesh takes a lock before it reads the head, and a writer's lock is exclusive.
- The only lock that a command waits for is the writers' turn, and `cell`, `export`, `status` and
  `check` never ask for it, or open a file to write. The readers' lock is only ever taken as shared.
- A writer saves the head again when it opens a mesh, in case the last writer died while saving it.
  Until then, it cuts off no page that the head counts.

Only tested:
- The tree stores and finds cells correctly. It's compared with a plain list.
- `init` makes a valid mesh, and a commit saves the count and the total with the cells.
- `adapt` misses no split or merge, and gives the same mesh however often it's stopped. It's compared
  with a slow model down to level 31. With stops, that's down to level 4, and the cover, the total
  and the size rule are checked after each commit.
- `adapt --within` reads its rectangle correctly, begins a ripple just if all of it is inside, misses
  no other split or merge, and gives the same mesh however often it's stopped. Afterward, the same
  command changes nothing. It's compared with the model at level 4, where the cells outside are checked
  after each commit, and at level 31 for the longest ripple. A rectangle over the whole mesh gives the
  same steps as none.
- A field's sum over a square is right. It's compared with a plain sum over the boxes, down to level
  31 and up to the largest total.
- `fit` takes at most twice the time of `apply` and `adapt` over dots that are scattered in several
  ways, and gives the same mesh. slow/dots.sh, which the gate doesn't run, tries a million.
- `fit` parses its lines correctly, takes just the steps above in their order, and gives the same mesh
  however often it's stopped. Each commit is compared with a slow model, at level 4 for random fields
  and at level 31 for a spike. Afterward, neither the same `fit` nor `adapt` changes anything.
- `apply` parses its lines correctly, and gives the right reason for a refusal. It's compared with
  the model too. Input that's cut at any byte before its `end` is refused with `--require-end`, and
  so is any change after `end`. No mix of line endings hides a change.
- `check` finds a gap, a wrong total or a steep step. It doesn't find neighbors in the way that
  `adapt` does, and the points that it looks at are proved to reach every larger neighbor.
- Damage to the head or to a page in use is reported: a changed byte, a cut file, a head from another
  mesh, a page from a copy that was changed apart, and a page that a lost write left in place.
- Commits survive kills, power cuts and disk errors, in simulation, and real kills of the program.
  A command that fills the disk doesn't keep out a smaller one.
- `--if-commit` accepts the number that `status` prints, and no writer gets in after that check.
- A hard-linked mesh can be read, and can be written again once the other link is gone.
- The backup recipe, as it's shown above, with each of its steps failing or killed. It isn't tested
  with power cuts.
- Readers and writers can run at once. They hold their locks to the end, and no page is reused while
  a reader may need it. With a writer suspended at any one of its file operations, every reader
  finishes and shows a whole commit. With a reader suspended, writers finish.

Checked at run time: each page's checksum as it's read, that the head matches the root page, that
every stored cell is a square of the grid, that the cells which a step replaces are in the tree
and cover the same stretch of the curve as the new ones, that each cell which `adapt --within` splits
is inside, and that the quarters which `fit` works out add up to their cell.
