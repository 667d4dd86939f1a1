# Notes

## Open questions about the spec
- **Do cells that meet only at a corner touch?** Here they do, which is the stricter reading.
- **What is a sharp difference between cells of different sizes?** A quantity is an amount, so a
  split shares it out. Neighbors are therefore compared by density, over the area of the cell that
  might be split, and the rounding of a split doesn't count. README.md has the exact rule.
- **How does quantity get in, if the total is conserved?** The user may set or add it, and the
  total then changes by just that much. Nothing that the engine does by itself changes it.
- **May a quantity be negative?** No: "whole number" is read as 0 or more.
- **What splits the first cell, which has no neighbor?** Nothing would, so a mesh starts as an even
  grid at a base level that the user chooses, and never merges beyond it.

## Rules that must always hold
1. Cells that touch never differ by more than one level, even after a kill in mid-ripple.
2. The cells cover the area exactly once.
3. Splitting, merging and moving never change the total quantity.
4. No cell is split unless the threshold or the size rule requires it.
5. What a command has reported as done survives a kill or a power cut, and a commit is never half
   made.
6. An export shows one whole commit, whatever is being written meanwhile.
7. A damaged file is reported, and never read as if it were a mesh.
