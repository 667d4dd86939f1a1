# Reviews

## 2027-01-09, at c2db912
**No bug found.**

### What was tried
- 17,000 random runs of `adapt`, `adapt --within` and `fit`, at max levels from 0 to 31, against a
  separate model written from README.md. Every export matched, as did the counts of splits and merges
  in runs that weren't killed, and no rerun changed anything. After each of 1,900 real kills, `check`
  passed and the cells outside the rectangle were as before.
- Two writers, killed at random, beside 1,800 exports. A writer that waited 75 s for its turn. SIGINT,
  SIGTERM and SIGHUP, closed or full standard streams, and a limit on file size.
- 600 files with a changed bit, a cut, extra bytes, or a page zeroed or replaced. Each was reported or
  exported the same cells. Links, a folder replaced or a file cut under a writer, and an export piped
  into its own mesh.
- Odd rectangles, numbers, paths and lines, up to a line of 50 MB.
- A mesh grown to 9 million cells at level 31 and merged back (27 s and 40 s, in 22 MB), a million
  changes to 17 million cells (9 s), and fields of a million boxes (1 s to 52 s).

### For the owner to decide
README.md or NOTES.md allows each of these, but they could hurt a user. The worst is first. "The demo"
is the mesh that examples/wing.sh makes.

1. **A feeder that fails can empty a mesh,** since `--require-end` is off by default. On the demo,
   `false | mesh fit wing --threshold 4000` succeeds, and turns 6,550 cells that hold 28,722,358 into
   256 that hold 0. Likewise, `apply` commits `set 0 0 12345` as 12 if it's cut there. Should `fit`
   refuse input that has neither a box nor `end`?
2. **A killed `adapt --within`, rerun without the option, adapts the cells that it was to keep.** On
   the demo, kill `--threshold 500 --batch 1 --within 0,0,576,1024` and rerun with just the threshold.
   The wake's 1,780 cells become 9,361. `status` doesn't show that there was a rectangle.
3. **`adapt --within` can leave cells sharp without a word** (the open question in NOTES.md). The
   rectangle above leaves 13, and `200,380,260,160` leaves 23. At worst it does nothing at all: the
   last command here prints four zeros, just as it would for a calm part.

       mesh init s --base-level 1 --max-level 4
       echo 'set 0 0 400' | mesh apply s
       mesh adapt s --threshold 300 --within 0,0,8,8
       echo 'set 4 4 1000000' | mesh apply s
       mesh adapt s --threshold 1 --within 4,4,4,4

4. **`fit` can miss a whole wing, and not only fine detail.** With `--base-level 0 --max-level 10`,
   the centered `box 412 500 200 24 1000` leaves a mesh of one cell, even at `--threshold 1`, since its
   four quarters are even. A symmetric shape in the middle of the area is a natural first test.
5. **Losing the small head file loses the mesh.** With the demo's mesh.head removed, `check` says that
   there's no mesh, and `init` overwrites its 180 KB of pages without a warning. With an older head put
   back, `check` says `ok`, and the next writer overwrites the newer commit.
6. **`--if-commit` doesn't tell one mesh from another.** Work out `set` lines that double each cell of
   a new mesh with `--base-level 2 --max-level 4 --total 1600`. Make the folder again with
   `--base-level 1`, and `apply --if-commit 1` accepts them. The total becomes 800, and not 3,200.
7. **A stalled export makes the file grow with each commit.** With one left waiting in a pipe, the
   demo's `adapt --threshold 500 --batch 1` grew mesh.pages from 180 KB to 61 MB. The next writer, an
   `apply` of no lines, gave none of it back.
8. **A copy made by `cp -al` during an `adapt` is damaged** by the rest of that run. `check` reports it.
9. **A feeder that writes to the mesh that it feeds hangs,** and a killed `fit --if-commit N` is refused
   when it's run again unchanged. Neither loses data.

No page mentions this one: if `--within` is given twice, only the last counts, with no warning. Someone
who names two wings that way gets one of them adapted.
