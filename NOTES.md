# Notes

## Open questions
**Should searches that take turns on one size of page load and merge quickly too?** The ticket on mixed pages only has different sizes, so that's what is quick. Two searches of 21 by 21 from different starts, taking turns, need about 10 s for a million layouts, and not 1 s. The README advises against it. Mending it would mean guessing several starts for each size.

## Rules that always hold
1. Layouts that are related by an allowed rotation, reflection or shift have equal fingerprints, with directional cells turned along with the grid.
2. Any series of edits and undos gives the same fingerprint and orientation as starting fresh with the same cells.
3. A layout that I haven't tried is never called a duplicate, even if its fingerprint collides with another's.
4. A layout that I have tried is always recognized, however it has been turned or moved within the rules.
5. Undo puts back exactly what was there: the cells, the fingerprint and the frame.
6. The orientation that comes with a fingerprint is an allowed one, and is the one that produced it.
7. Changing a cell, undoing that and reading the fingerprint never scan the grid, or make a table for it.
8. A duplicate's transform moves my grid onto the layout that was added under its id, whatever has been added since.
9. A set that I saved and loaded gives back the same layouts under the same ids. With the same turns and shifts, it recognizes exactly what it did before.
10. The layout that I get back is the one that I added, whatever has been added, merged or loaded since.
11. A merge loses no layout, keeps none twice, and changes no id that I already had.
12. A set's bytes depend only on its rules and on each id's layout. What any version has saved loads in every later one.
13. No bytes, even forged ones, make loading panic or hang, or give a set that holds the same layout twice. Any one changed byte is refused as damage.
14. The same rules and seed give the same fingerprints in every run and every version.
15. A set that I loaded under wider rules recognizes each saved layout, however it has been turned or moved within those rules.
16. Whatever loaded before wider rules were accepted still loads, with the same answers.
17. If a run of the README's week's job ends without an error, each layout that it printed is in the archive under the printed id, and no other such run printed it.

## Other rules
- Shifts along one axis extend to both if an allowed turn swaps the axes.
- A grid's size matters only along an axis with no shifts. With shifts along both, a layout has the same fingerprint on any grid that holds it.
- A quarter turn or a diagonal flip is allowed on a grid that isn't square. With no shifts, it relates a 3 by 5 grid to a 5 by 3 one.
- If several orientations give the fingerprint, the first in `Orientation.all` is reported.
- Setting a cell to the kind that it already has counts as an edit, and an undo with nothing to take back returns false.
- Bytes that no set would have saved are damaged, even if their checksum is right and the rules don't fit either. So are bytes in a later version's format.
- A set that was loaded with more kinds, turns or shifts is like any other set with the new rules. It saves them, and only merges with a set that has them too.
- A load under wider rules takes about as long as loading the same layouts saved under those rules.
- For the magazine benchmark's searches, the bytes are no larger than the set is in memory, and a loaded or merged set takes at most twice the memory of one that was searched for. Other searches needn't be compact.
- Kinds that no layout uses add at most half to the memory of a large set, whether it was searched for or loaded.
- A set whose searches took turns on different sizes of page loads and merges in at most five times as long as if they came one after another.
- Merging small layouts on a large page costs their frames and not their pages, so 20,000 on 4096 by 4096 take under a second.
