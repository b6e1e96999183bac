# gridprint
gridprint is a Stet package that tells a search whether it has already tried a layout on a grid, even if that layout has since been rotated, flipped or moved. It was made for a crossword magazine, whose search kept finding the same arrangement of pictures and clue squares in another position.

You say which turns and shifts leave a layout the same. Each grid then has a *fingerprint*, which is a number that's equal for all such layouts. Changing a cell or undoing a change updates it without reading the rest of the grid. A set uses fingerprints to find a layout's earlier copy, and confirms the match cell by cell.

## A first example
Add the package to a Stet project with `stet add DIR local/gridprint`, where DIR is this folder. Save this program as src/main.stet, and run it with `stet run src/main.stet`. In this folder, `stet run demo/first.stet` runs the same program.

```stet
import local/gridprint { Grid, Kinds, Rules, Seen }

fn main() {
  var kinds = Kinds()
  picture = kinds.add(:plain)
  right = kinds.add(:arrow)
  down = kinds.turned(right, :rotate_90)

  rules = Rules(kinds, turns: [:rotate_90], shifts: :both)
  var grid = Grid(rules, 15, 15), seen = Seen(rules)
  grid.set(0, 0, picture)
  grid.set(1, 0, right)
  first = grid.fingerprint()
  seen.add(grid)

  // The same layout, rotated and moved.
  grid.undo_to(0)
  grid.set(7, 3, picture)
  grid.set(7, 4, down)
  Console.print("{grid.fingerprint().value == first.value}")  // true

  if seen.add(grid) is :duplicate(found) {
    Console.print("layout {found.id}, after {found.transform.turn}")  // layout 0, after rotate_270
  }
}
```

It prints:

```text
true
layout 0, after rotate_270
```

The program uses the package's four main types:
- **`Kinds`** lists what a cell can hold, besides being blank. A kind such as an arrow has a *form* for each way that it can point, and turns with its grid.
- **`Rules`** says which layouts are the same. These allow quarter turns, and shifts in any direction.
- **`Grid`** is the page that a search edits. Its cell (0, 0) is at the top left.
- **`Seen`** is the set of layouts that have been tried. `add` gives a new layout the next id. For a duplicate, it returns the earlier id and the *transform*, which is the turn and shift that move your grid onto that layout.

demo/main.stet is a whole backtracking search for crossword layouts. Try it with `stet run demo/main.stet`.

## A week's job
A set can be saved as bytes, called an *archive*, so that next week's search doesn't offer a layout again. The package touches no files itself, so this job loads and saves the file. Each run prints seven new layouts, until there are none left.

```stet
import io

import local/gridprint { Grid, Kinds, Rules, Seen }

const archive: Path = "layouts.gridprint"
const archive_lock: Path = "layouts.gridprint.lock"

// Only a missing file starts a new archive. Any other failure ends the job, and leaves the file be.
fn load_archive(rules: Rules) -> Seen {
  bytes = io.read(archive) catch io.Error { reason: :missing, .. } { return Seen(rules) }
  Seen.load(rules, bytes)
}

fn main() {
  // Runs take turns from loading to saving, or one would overwrite another's layouts. The lock ends
  // with the run, even if that's killed. It has its own file, since saving replaces the archive's.
  _lock = io.lock(archive_lock)

  var kinds = Kinds()
  picture = kinds.add(:plain)
  clue = kinds.add(:arrow)  // Add next year's kinds after these. The first 64 are compact.
  rules = Rules(kinds, turns: [:transpose], shifts: :both)
  var seen = load_archive(rules), grid = Grid(rules, 15, 15)

  // Find seven layouts that no earlier week had.
  wanted = seen.count() + 7
  grid.set(0, 0, picture)
  for cell in 1..15 * 15 {
    if seen.count() == wanted { break }
    (x, y) = (cell % 15, cell / 15)
    grid.set(x, y, clue)
    if seen.add(grid) is :new(id) { Console.print("layout {id} has its clue at ({x}, {y})") }
    grid.undo()
  }

  io.save(archive, seen.save())
}
```

A run that starts during another waits for it, so any other job that saves this archive has to take the same lock. The lock's file stays, and never needs clearing up. If your package.stet limits the program, its `may edit` line has to name both files. Only use what a run printed if it ended without an error. This job is also demo/week.stet.

## Limits and costs
- A side can have from 1 to 2^24 cells, and there can be 256 kinds, counting blank and each form.
- The package is tuned for backtracking searches on pages of up to 32 by 32 that use the first 64 kinds. An edit with its fingerprint and its undo takes about 20 ns, and a set keeps a layout that's near the search's start in about 30 bytes. Other layouts can take a byte for each cell.
- Different layouts can share a fingerprint, though rarely. So use `Seen` or `grid.transform_to` when you have to be sure.
- It's a panic to name a cell that's off the grid or a kind that isn't in its rules, to undo to a count that's out of reach, or to compare layouts with different rules.
- An archive also loads under rules with more kinds, turns or shifts, unless those make two saved layouts the same. Add new kinds after the old ones, or saved cells can change their meaning without a warning.
- Saving and loading cost a whole page for each layout, however few of its cells are filled.
- Don't let searches take turns in one set, since that makes its archive many times as large. If they have different starts on one size of page, a million layouts also take about 10 s to load or merge, and not 1 s. Give each search a set, and merge those afterward.

Three pages have the details:
- [docs/calls.md](docs/calls.md) lists every call, with its limits.
- [docs/archives.md](docs/archives.md) says which rules an archive loads under, and gives its format.
- [docs/speed.md](docs/speed.md) has the times, and the memory that grids and sets take.

## What's proved, and what's tested
Stet's compiler proves that a set never misses a duplicate or reports a false one, that undo restores a grid, and that saving, loading and merging lose no layout. It's only tested that valid calls don't panic, that the package is quick, and that the turns do what their names say. `stet prove --thorough` checks the proofs, and `stet test --thorough --scripts` runs the tests.

### Proved
Two layouts are *the same* if an allowed turn and shift takes every cell of one to that cell, turned, in the other. A layout's *frame* is the rectangle that its fingerprint describes. core/model/ has these definitions, and the claims are on `Grid`, `Seen` and `Rules`, and in core/proved.stet.

These hold for any rules and any size of grid:
- **Symmetry.** Layouts that are the same have equal fingerprint values. A layout is the same as itself, and as what `turned` makes of it with an allowed turn. Being the same goes both ways, and two layouts that are the same as a third are the same as each other.
- **Edits.** After any edits and undos, a grid has the fingerprint, orientation and frame of a fresh grid with its cells. The orientation is an allowed one, and is the first that gives the value. Along an axis with shifts, the frame runs from the first filled line to the last.
- **Undo.** `set` changes the cell that it names and no other. `undo` and `undo_to` restore the cells, the fingerprint and the frame, however many edits they take back, and earlier edits can still be undone. `edit_count` starts at 0, and each `set` adds 1.
- **Comparing.** `transform_to` returns a transform exactly when two layouts are the same, and its turn and shift move the first onto the second. `turned` puts each cell, turned, where it belongs.
- **Duplicates.** `Seen.find` and `Seen.add` report a duplicate exactly when the same layout was added before, whichever fingerprints collide. The transform moves the grid onto the layout that was added under that id, and later adds leave that layout alone. A layout that `add` called a duplicate is recognized from then on too, however it's turned or moved. Both calls always end.
- **Getting back.** `get` returns a grid for just the ids that the set gave. It has the set's rules, an edit count of 0, and the page and cells that were added under that id.
- **No repeats.** No two of a set's ids have the same layout, whether it was searched for, merged or loaded from any bytes.
- **Merging.** `merge` always ends. It fails exactly when the rules differ, and then changes nothing. Otherwise the old ids keep their layouts, and each of the other's, in order, either gets the next id or is a duplicate whose transform moves it onto one that's already there. Nothing else is added.
- **Saving and loading.** The bytes depend only on the rules and on each id's layout. Loading them under the same rules succeeds, and gives a set that has the same layouts under the same ids, recognizes just what the first did, and saves the same bytes.
- **Damage.** Saved bytes with any one byte changed are refused as damaged, under any rules. `load` always ends, whatever bytes it's given.
- **Wider rules and more kinds.** If an archive loads, the set has your rules, and each id has the page and cells that it had. That layout is found under that id, however it's turned or moved within your rules. An undamaged archive is refused only if `load` finds that your rules don't fit it, or that they make two saved layouts the same. Either way, the reason is other rules. A load that succeeds reads the layouts once.
- **Kinds.** `kinds.add` fails only if there's no room. Its forms are all new, and the earlier kinds turn as they did. Turning a kind twice gives what the combined turn does, and only blank turns into blank.
- **Rules.** The allowed turns are just the combinations of those that you chose. `Seen.add` and `Seen.find` check a grid's rules on every call, and the check passes exactly when they're the set's.
- **Work.** `undo` and `fingerprint` never allocate memory. `set` may, as its history grows, but not to work out the new frame and fingerprint. It hashes at most one cell.

Most of the proofs cover only the calls that return, and assume that the package's functions that they name return too. But `load` is proved not to panic as it reads the checksum, the rules and the cells. That 2^61 - 1, the fingerprint's modulus, is prime isn't proved. The two inverses that rely on it are checked whenever a grid is made.

### Only tested
- **Panics.** A valid call doesn't panic, and a caller's mistake does. Loading stays quick and doesn't panic as it builds the set, even if 65,536 layouts share a fingerprint.
- **Turns.** Each turn does what its name says, so that `:rotate_90` is clockwise. Each of the eight shapes turns as its drawing does, so that → becomes ↓.
- **Fingerprints.** Different layouts seldom share one, and a seed gives the same values in every version.
- **Which rules fit an archive.** Wider rules and more kinds are accepted, and another seed, other kinds or fewer moves are refused. More kinds alone never make two saved layouts the same, or change an answer. The tests try every pair of the 30 choices of turns and shifts.
- **Bytes.** An archive is as docs/archives.md describes it, and the first version's still load. Bytes that were cut short, added to or forged are refused as damaged.
- **Ties.** Where several transforms would do, a merge or a loaded set reports the one that `add` would have.
- **Time.** `set`, `undo` and `fingerprint` never scan the grid. The test fails if a large grid takes over 8 times as long as a 4 by 4 one, so it can miss a scan that comes once in thousands of edits. Loading and merging stay quick when sizes of page take turns, and so does merging small layouts on a large page. The times in docs/speed.md are only measured.
- **Memory.** Copies of a grid stay small, and so do archives and loaded or merged sets. Kinds that no layout uses add little.
- **The examples.** Both programs on this page run as shown. The week's job is run on a simulated disk, with a second run, a kill or a power cut at each of its file operations.

The tests also compare the package's answers with a model that turns drawings, with a slow and plain version of the package, and with counts of layouts from Burnside's lemma. The scripts in test/ run long searches and large grids.
