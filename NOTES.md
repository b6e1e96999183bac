# Notes

## Open questions
- **Should a shift wrap around the edges?** The spec doesn't say. A magazine's page doesn't wrap, so a shift here slides all the filled cells together, and has to keep them on the grid.
- **Should `Seen` stay compact for searches unlike the magazine's?** The spec sets no limit on memory. On a page of 32 by 32, a layout takes about 30 bytes in a search that's five edits deep. It takes about 300 if each comes from `Grid.of`, and about 1,000 if each is 20 unrelated edits from the start. Guessing the start from the cells that most layouts share could mend both, with more state in the set.
- **Should callers be able to compare rules?** Comparing layouts with different rules is a panic, but `==` on `Rules` only works inside the package, so a caller can't test for that first. Declaring `Kinds is Equal` would allow it.

## Rules that always hold
1. Layouts that are related by an allowed rotation, reflection or shift have equal fingerprints, with directional cells turned along with the grid.
2. Any series of edits and undos gives the same fingerprint and orientation as starting fresh with the same cells.
3. A layout that I haven't tried is never called a duplicate, even if its fingerprint collides with another's.
4. A layout that I have tried is always recognized, however it has been turned or moved within the rules.
5. Undo puts back exactly what was there: the cells, the fingerprint and the frame.
6. The orientation that comes with a fingerprint is an allowed one, and is the one that produced it.
7. Changing a cell, undoing that and reading the fingerprint never scan the grid, or make a table for it.
8. A duplicate's transform moves my grid onto the layout that was added under its id, whatever has been added since.

## Other rules
- Shifts along one axis extend to both if an allowed turn swaps the axes.
- A grid's size matters only along an axis with no shifts. With shifts along both, a layout has the same fingerprint on any grid that holds it.
- A quarter turn or a diagonal flip is allowed on a grid that isn't square. With no shifts, it relates a 3 by 5 grid to a 5 by 3 one.
- If several orientations give the fingerprint, the first in `Orientation.all` is reported.
- Setting a cell to the kind that it already has counts as an edit, and an undo with nothing to take back returns false.
- The same rules and seed give the same fingerprints in every run and every version, so a caller can save them.
