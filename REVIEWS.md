# Reviews

## 2027-01-09, at c2db912
**No bug found.**

### What was tried
- 17,000 random runs of `adapt`, `adapt --within` and `fit`, at max levels from 0 to 31, against a
  separate model written from README.md. Every export matched, as did the counts of splits and merges
  in runs that weren't killed, and no rerun changed anything. After each of 1,900 real kills, `check`
  passed and the cells outside the rectangle were as before.
- Two writers, killed at random, beside 1,800 exports. A writer that waited 75 s for its turn. SIGINT,
  SIGTERM and SIGHUP, closed or full standard streams, and a limit on file size.
- 600 files with a changed bit, a cut, extra bytes, or a page zeroed or replaced. Each was reported or
  exported the same cells. Links, a folder replaced or a file cut under a writer, and an export piped
  into its own mesh.
- Odd rectangles, numbers, paths and lines, up to a line of 50 MB.
- A mesh grown to 9 million cells at level 31 and merged back (27 s and 40 s, in 22 MB), a million
  changes to 17 million cells (9 s), and fields of a million boxes (1 s to 52 s).

### For the owner to decide
README.md or NOTES.md allows each of these, but they could hurt a user. The worst is first. "The demo"
is the mesh that examples/wing.sh makes.

1. **A feeder that fails can empty a mesh,** since `--require-end` is off by default. On the demo,
   `false | mesh fit wing --threshold 4000` succeeds, and turns 6,550 cells that hold 28,722,358 into
   256 that hold 0. Likewise, `apply` commits `set 0 0 12345` as 12 if it's cut there. Should `fit`
   refuse input that has neither a box nor `end`?
2. **A killed `adapt --within`, rerun without the option, adapts the cells that it was to keep.** On
   the demo, kill `--threshold 500 --batch 1 --within 0,0,576,1024` and rerun with just the threshold.
   The wake's 1,780 cells become 9,361. `status` doesn't show that there was a rectangle.
3. **`adapt --within` can leave cells sharp without a word** (the open question in NOTES.md). The
   rectangle above leaves 13, and `200,380,260,160` leaves 23. At worst it does nothing at all: the
   last command here prints four zeros, just as it would for a calm part.

       mesh init s --base-level 1 --max-level 4
       echo 'set 0 0 400' | mesh apply s
       mesh adapt s --threshold 300 --within 0,0,8,8
       echo 'set 4 4 1000000' | mesh apply s
       mesh adapt s --threshold 1 --within 4,4,4,4

4. **`fit` can miss a whole wing, and not only fine detail.** With `--base-level 0 --max-level 10`,
   the centered `box 412 500 200 24 1000` leaves a mesh of one cell, even at `--threshold 1`, since its
   four quarters are even. A symmetric shape in the middle of the area is a natural first test.
5. **Losing the small head file loses the mesh.** With the demo's mesh.head removed, `check` says that
   there's no mesh, and `init` overwrites its 180 KB of pages without a warning. With an older head put
   back, `check` says `ok`, and the next writer overwrites the newer commit.
6. **`--if-commit` doesn't tell one mesh from another.** Work out `set` lines that double each cell of
   a new mesh with `--base-level 2 --max-level 4 --total 1600`. Make the folder again with
   `--base-level 1`, and `apply --if-commit 1` accepts them. The total becomes 800, and not 3,200.
7. **A stalled export makes the file grow with each commit.** With one left waiting in a pipe, the
   demo's `adapt --threshold 500 --batch 1` grew mesh.pages from 180 KB to 61 MB. The next writer, an
   `apply` of no lines, gave none of it back.
8. **A copy made by `cp -al` during an `adapt` is damaged** by the rest of that run. `check` reports it.
9. **A feeder that writes to the mesh that it feeds hangs,** and a killed `fit --if-commit N` is refused
   when it's run again unchanged. Neither loses data.

No page mentions this one: if `--within` is given twice, only the last counts, with no warning. Someone
who names two wings that way gets one of them adapted.

## 2027-01-09, second review, at eadcea0
**Two bugs, both about waiting.** Neither loses data or gives a wrong cell.

### Bugs
1. **`fit` takes seven minutes to load scattered points into a large mesh.** These are a million
   particles, and the mesh has README.md's 17 million cells:

       awk 'BEGIN { s = 1; for (i = 0; i < 1000000; i++) {
         s = s * 16807 % 2147483647; x = s % 65536
         s = s * 16807 % 2147483647; print "box", x, s % 65536, 1, 1, 1 } }' > points
       mesh init a --base-level 12 --max-level 16
       mesh fit a points --threshold 1000

   It should take well under a minute, since nothing is split or merged. On a copy of the new mesh,
   the same points as `add X Y 1` lines took 12 s in `apply`, an `adapt` took 28 s more, and the export
   was the same, byte for byte. A `fit` of just the first point took 36 s. README.md gives 55 s for one
   box on such a mesh and 25 s for a million boxes on a small one, with no warning about both at once.

   It took **427 s**, nearly all of it computing, on an idle machine. Fields that do call for splits
   are slow too. With three other runs going, and `--base-level 4 --batch 10000`, a million random
   points took 155 s at `--threshold 1`, and a diagonal of a million points at max level 20 took 77 s
   at `--threshold 10`.

2. **Rarely, a writer that's suspended by Ctrl-Z keeps out every reader.** On the demo, start
   `mesh adapt wing --threshold 100`, send it SIGTSTP or SIGSTOP at random, and run `mesh export wing`.

   The export should show the last commit: SPEC.md says that the mesh "can be exported at any time",
   and README.md says that of all the commands that only read.

   It usually does, but 9 of 6,825 stops kept a reader waiting. In one that was held for a minute,
   `export`, `status`, `cell` and `check` all printed "waiting for the lock on …/mesh.pages: end the
   run that has it", and finished only once the writer was resumed. To see it every time, hold a writer
   at that moment, and export from another shell:

       strace -e trace=flock -e inject=flock:delay_exit=30000000:when=2 mesh apply wing /dev/null

### What else was tried
- 7,500 power cuts, replayed from the built program's recorded writes and syncs, with unsynced sectors
  and renames lost at random, and some earlier writers killed. Each left a whole commit that passed
  `check` and could be written to, and no reported commit was lost. The disk was a model.
- 4,500 runs of `init`, `apply`, `adapt`, `fit`, `export` and `check`, with an error or a kill at each
  call on a file in turn. None damaged the mesh or wrongly succeeded, and each rerun gave the same mesh.
- Input from a late FIFO, a non-blocking pipe, a reset socket, a terminal that hung up, and a folder.
  Byte-order marks, UTF-16 and NULs. Output to a slow, non-blocking pipe.
- README.md's recipes: 15 odd or missing grids, and 40 `flock` copies beside a busy writer.
- Every square and hue of two SVG exports against the CSV, up to 1.5 million cells. There was nothing
  here to draw them with.
- Quantities of 40 to 50 bits at level 31, in meshes that grew to 700,000 cells and shrank again.

### For the owner to decide
These add to the list above.

1. **README.md's backup command works only once.** Run `flock air cp -a air backup`, change the mesh,
   and run it again. It succeeds, but the new copy is in backup/air. `backup` is still the old commit,
   and passes `check`, so restoring it loses the newer work.
2. **A mistyped `init` can fill the disk.** `--base-level 31 --max-level 31` is accepted, though it
   could never finish, and wrote 540 MB in 10 s. After a kill, the empty `apply` that NOTES.md offers
   for getting room back says that there's no mesh, and leaves the file.
3. **A picture can show rounding as a hot spot.** After `init --base-level 2 --max-level 6 --total
   16001`, the SVG has one cell in the deepest red and 15 in the palest yellow, for 1,001 against
   1,000. It has no scale to say so.
4. **A repeated `--if-commit` keeps only the last,** as `--within` does. At commit 1,
   `apply --if-commit 9 --if-commit 1` goes ahead.
