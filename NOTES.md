# Notes

## Open questions about the spec
None.

## Rules that must always hold
1. Cells that touch never differ by more than one level, even after a kill in mid-ripple.
2. The cells cover the area exactly once.
3. Splitting, merging and moving never change the total quantity.
4. No cell is split unless the threshold or the size rule requires it. In `fit`, the threshold also
   applies to the field's sums over a cell's quarters, and each split is judged afresh.
5. What a command has reported as done survives a kill or a power cut, and a commit is never half
   made.
6. An export shows one whole commit, whatever is being written meanwhile. It never waits for a writer,
   even a suspended one, and nor do `status`, `cell` and `check`. They change no file, and hold up no
   writer.
7. A damaged file is reported, and never read as if it were a mesh.
8. Writing to one folder never damages a mesh in another that was hard-linked to it beforehand.
9. With `--if-commit N`, the changes go into commit N's cells or nowhere, whatever else is running.
10. With `--require-end`, input that's cut anywhere before its `end` changes nothing.
11. In every commit that `fit` makes, each cell holds exactly the field's sum over its square.
12. A killed `fit`, run again, ends with the same mesh. After a finished one, neither the same `fit`
    nor `adapt` at that threshold changes anything.
13. `adapt --within` never splits, merges or changes the quantity of a cell that's outside its
    rectangle, even if it's killed.
14. A killed `adapt`, run again with the same options, ends with the same mesh. After a finished one,
    the same command changes nothing.
15. With `adapt --within`, a sharp cell inside whose ripple would reach outside stays whole, none of
    that ripple is made, and the four printed lines don't tell of it.
16. Input that has neither a box nor `end` never changes a mesh through `fit`.
17. If README.md's backup recipe succeeds, the backup holds the mesh's latest commit. If it fails or is
    killed, the earlier backup isn't lost.

## Other rules that a user would notice
- Cells that meet only at a corner touch.
- A quantity is an amount, 0 or more, so a split shares it out. Neighbors are compared by density,
  over the area of the cell that might be split, and the rounding of a split doesn't count.
- Only the user changes the total, by `set` or `add`, and by just that much, or by `fit`, which
  makes it the field's.
- A mesh starts as an even grid at a base level that the user chooses, and never merges beyond it.
- The threshold is at least 1, since at 0 the remainder of a split would itself be sharp.
- In `init` and `adapt`, a split's remainder goes to its first quarters on the curve.
- Sharp cells are split in the order of the curve. So where two equal cells differ by only 1 to 3
  more than the threshold, splitting the first can leave the second calm, and unsplit.
- The numbers of `--within` are written as other options' are, so `+5` and `05` are 5. A rectangle
  whose numbers each fit in 64 bits is a right command line, even if X + W doesn't fit.
- `--help` prints the help and succeeds, even if it's given twice.
- The total may not go over 2^63 - 1, and no cell may go below 0, at any line of an `apply`.
- `apply` never splits or merges, and a split doesn't remember where in a cell quantity was added.
  To follow a fine shape, use `fit`.
- `fit` may split a larger neighbor for a cell that then turns out calm. That counts for the size
  rule, and merging undoes it if it can. So a cell can be split and merged in one run, and a rerun
  after a kill prints only what it did itself.
- A box's numbers are written as `apply`'s are, so one that doesn't fit in 64 bits is malformed. A box
  whose D is 0 still has to be inside the mesh, and at least 1 by 1.
- The loading is a commit of its own, and isn't a step of the first batch. It takes a commit even if
  all it does is drop a ripple. So a `fit` with `--if-commit N` that's killed after any commit is
  refused if it's run again with the same N.
- `--if-commit` is judged before any line is read. An N over 2^63 - 1 is a wrong command line.
- A commit's number counts only within one history. A copy that was changed apart, a new mesh in the
  same folder, or a mesh that lost an unreported commit to a power cut, uses the same numbers again.
- `apply` and `fit` report the first bad line. With `--require-end`, if that's the last line and no
  `end` came before it, the message also says that there's no `end` line, since a cut may have spoiled
  it.
- `fit`'s other refusals come before the one for input with no box and no `end`. So with
  `--require-end`, such input is said just to have no `end` line.
- `end` doesn't stop the reading. `apply` and `fit` commit nothing until their input closes.
- `apply` and `fit` hold the writers' turn while they read their input, so whatever feeds them may
  read the same mesh, but mustn't write to it, or both wait for ever.
- Blank space in a line is spaces, tabs, form feeds and CRs.
- An `apply` that commits drops an unfinished ripple, even if it has no lines. A refused `apply`
  or `fit` leaves it, and so does an `adapt` whose rectangle is refused. An `adapt` drops it if its
  threshold no longer calls for it, or if it began at a cell outside `--within`, or the rest of it
  would split one. The mesh is valid all the same, but cells may stay split with nothing to require
  it until the next `adapt` or `fit` that takes them in.
- If saving the head fails, the message says that the commit may or may not have been saved. The
  count of commits in `status` tells which.
- While any reader is open, old pages aren't reused, so the file grows with each commit. Free pages
  are reused afterward, but only those at the end of the file are given back, by a later writer.
- A command that fails or is refused may leave the page file larger, or even the disk full. The next
  writer gives that room back before it needs any, and an `apply` of no lines will do.
- A command keeps to the folder that it opened, even if that's renamed or a link to it is pointed
  elsewhere. The folder may be reached by a symbolic link, but its two files can't be such links.
- A lost or older head is taken for an unfinished command, and not for damage. `init` or the next
  writer then discards the newer pages.
- A folder with no mesh.head has no mesh, and `init` overwrites any mesh.pages that's left in it,
  unless that has another hard link. The other writers say that there's no mesh in either case.
- A writer looks for a hard link when it gets its turn. A link to mesh.head alone does no harm.
- A page from another history is damage too, even if it's well formed: one from a copy of the folder
  that was changed apart, or one that a lost write left in place. It's told by a 32-bit checksum, so
  about one in four billion would pass. Pages from before there were stamps are still read, and get
  this protection when they're next written.
- Old meshes stay readable, and old builds needn't read new ones. A build from before there were
  stamps says "the head is corrupt" of a mesh that this one has opened to write.
- Readers are known by a byte-range lock on mesh.pages, and not by an `flock`. A build that uses
  `flock` for that shouldn't run on a mesh at the same time as this one. Their writers still take
  turns, but one's reader may lose its pages to the other's writer, and wrongly report damage.
- Every command checks the head and the root page, and then only the pages that it needs. `check`
  and `export` read all that are in use. An older head whose pages are all intact is read as that
  older mesh.
- Damage to free pages does no harm, and isn't reported, even if they've been cut off the file.
- If an export meets a damaged page, it stops with exit code 3, and what it printed is incomplete.
