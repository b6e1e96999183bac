# Notes

## Rules that always hold
1. Layouts that are related by an allowed rotation, reflection or shift have equal fingerprints, with directional cells turned along with the grid.
2. Any series of edits and undos gives the same fingerprint, orientation and frame as starting fresh with the same cells, and undo puts back exactly the cells that were there.
3. The orientation that comes with a fingerprint is an allowed one, and is the one that produced it.
4. The same rules and seed give the same fingerprints in every run and every version.
5. Changing a cell, undoing that and reading the fingerprint never scan the grid, or make a table for it.
6. A layout that I haven't tried is never called a duplicate, even if its fingerprint collides with another's.
7. A layout that I have tried is always recognized, however it has been turned or moved within the set's rules. That includes a set that I saved and then loaded, under the same rules or wider ones.
8. An id always stands for the layout that I added under it, whatever has been added, merged, saved or loaded since. That's the layout that I get back, and the one that a duplicate's transform moves my grid onto.
9. A merge loses no layout, and keeps none twice.
10. A set's bytes depend only on its rules and on each id's layout. What any version has saved loads in every later one.
11. No bytes, even forged ones, make loading panic or hang, or give a set that holds the same layout twice. Any one changed byte is refused as damage.
12. If a run of the README's week's job ends without an error, each layout that it printed is in the archive under the printed id, and no other such run printed it.

## Other rules
- A grid's size matters only along an axis with no shifts. With shifts along both, a layout has the same fingerprint on any grid that holds it.
- A quarter turn or a diagonal flip is allowed on a grid that isn't square. With no shifts, it relates a 3 by 5 grid to a 5 by 3 one.
- If several orientations give the fingerprint, the first in `Orientation.all` is reported.
- Setting a cell to the kind that it already has counts as an edit, and an undo with nothing to take back returns false.
- Bytes in a later version's format are refused as damaged.
- For the magazine benchmark's searches, the bytes are no larger than the set is in memory, and a loaded or merged set takes at most twice the memory of one that was searched for. Other searches needn't be compact.
- Kinds that no layout uses add at most half to the memory of a large set, whether it was searched for or loaded.
- A set whose searches took turns on different sizes of page loads and merges in at most five times as long as if they came one after another.
