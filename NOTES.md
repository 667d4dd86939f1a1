# Notes

## Open questions about the spec
None.

## Rules that must always hold
1. Cells that touch never differ by more than one level, even after a kill in mid-ripple.
2. The cells cover the area exactly once.
3. Splitting, merging and moving never change the total quantity. Only `set` and `add` do, by just
   their amounts, and `fit`, which makes it the field's.
4. No cell is split unless the threshold or the size rule requires it. In `fit`, the threshold also
   applies to the field's sums over a cell's quarters, and each split is judged afresh.
5. In every commit that `fit` makes, each cell holds exactly the field's sum over its square.
6. `adapt --within` never splits, merges or changes the quantity of a cell that's outside its
   rectangle, even if it's killed. So a sharp cell inside whose ripple would reach outside stays
   whole, none of that ripple is made, and the four printed lines don't tell of it.
7. A killed `adapt` or `fit`, run again in the same way, ends with the same mesh. After a finished
   one, the same command changes nothing, and after a `fit`, nor does `adapt` at that threshold.
8. What a command has reported as done survives a kill or a power cut, and a commit is never half
   made.
9. An export shows one whole commit, whatever is being written meanwhile. It never waits for a writer,
   even a suspended one, and nor do `status`, `cell` and `check`. They change no file, and hold up no
   writer.
10. A damaged file is reported, and never read as if it were a mesh.
11. Writing to one folder never damages a mesh in another that was hard-linked to it beforehand.
12. With `--if-commit N`, the changes go into commit N's cells or nowhere, whatever else is running.
13. With `--require-end`, input that's cut anywhere before its `end` changes nothing. With or without
    it, input that has neither a box nor `end` never changes a mesh through `fit`.
14. If README.md's backup recipe succeeds, the backup holds the mesh's latest commit. If it fails or is
    killed, the earlier backup isn't lost.

## Other rules that a user would notice

### Splitting and merging
- The threshold is at least 1, since at 0 the remainder of a split would itself be sharp.
- In `init` and `adapt`, a split's remainder goes to its first quarters on the curve.
- Sharp cells are split in the order of the curve. So where two equal cells differ by only 1 to 3
  more than the threshold, splitting the first can leave the second calm, and unsplit.
- `apply` never splits or merges, and a split doesn't remember where in a cell quantity was added.
  To follow a fine shape, use `fit`.
- `fit` may split a larger neighbor for a cell that then turns out calm. That counts for the size
  rule, and merging undoes it if it can. So a cell can be split and merged in one run, and a rerun
  after a kill prints only what it did itself.
- `fit`'s loading is a commit of its own, and isn't a step of the first batch. So a `fit` with
  `--if-commit N` that's killed after any commit is refused if it's run again with the same N.
- An unfinished ripple is dropped by any `apply` or `fit` that isn't refused, which takes a commit
  even if that's all it does. An `adapt` drops it if its threshold no longer calls for it, or if it
  began at a cell outside `--within`, or the rest of it would split one. A refused command leaves it.
  The mesh is valid all the same, but cells may stay split with nothing to require it until the next
  `adapt` or `fit` that takes them in.

### Options and input
- `--help` may be given twice, unlike any other option.
- A number may be written as `+5` or `05`, and has to fit in 64 bits, or it makes a wrong command line
  or a malformed line. A rectangle's X + W and Y + H needn't fit.
- The total may not go over 2^63 - 1, and no cell may go below 0, at any line of an `apply`.
- Blank space in a line is spaces, tabs, form feeds and CRs.
- Of the refusals that `apply` and `fit` could give, they give the first of these: the wrong
  `--if-commit`, which is judged before any line is read; the first bad line; the lack of an `end`
  that's required; and for `fit`, input with no box and no `end`.
- With `--require-end`, if the bad line is the last and no `end` came before it, the message also says
  that there's no `end` line, since a cut may have spoiled it.
- `end` doesn't stop the reading. `apply` and `fit` commit nothing until their input closes.
- `apply` and `fit` hold the writers' turn while they read their input, so whatever feeds them may
  read the same mesh, but mustn't write to it, or both wait for ever.

### Commits and files
- A commit's number counts only within one history. A copy that was changed apart, a new mesh in the
  same folder, or a mesh that lost an unreported commit to a power cut, uses the same numbers again.
- If saving the head fails, the message says that the commit may or may not have been saved. The
  count of commits in `status` tells which.
- While any reader is open, old pages aren't reused, so the file grows with each commit. Free pages
  are reused afterward, but only those at the end of the file are given back, by a later writer.
- A command that fails or is refused may leave the page file larger, or even the disk full. The next
  writer gives that room back before it needs any, and an `apply` of no lines will do.
- A command keeps to the folder that it opened, even if that's renamed or a link to it is pointed
  elsewhere. The folder may be reached by a symbolic link, but its two files can't be such links.
- A writer looks for a hard link when it gets its turn. A link to mesh.head alone does no harm.

### Damage
- A lost or older head is taken for an unfinished command, and not for damage. An older one whose
  pages are all intact is read as that older mesh, and the next writer discards the newer pages.
- A folder with no mesh.head has no mesh, and `init` overwrites any mesh.pages that's left in it,
  unless that has another hard link. The other writers say that there's no mesh in either case.
- A page from another history is damage, even if it's well formed: one from a copy of the folder
  that was changed apart, or one that a lost write left in place. It's told by a 32-bit checksum, so
  about one in four billion would pass.
- Every command checks the head and the root page, and then only the pages that it needs. `check`
  and `export` read all that are in use.
- Damage to free pages does no harm, and isn't reported, even if they've been cut off the file.
- If an export meets a damaged page, it stops with exit code 3, and what it printed is incomplete.

### Older builds
- Old meshes stay readable, and old builds needn't read new ones. Pages from before there were stamps
  get a stamp's protection when they're next written. A build from that time says "the head is
  corrupt" of a mesh that this one has opened to write.
- Readers are known by a byte-range lock on mesh.pages, and not by an `flock`. A build that uses
  `flock` for that shouldn't run on a mesh at the same time as this one. Their writers still take
  turns, but one's reader may lose its pages to the other's writer, and wrongly report damage.
