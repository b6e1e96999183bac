# gridprint
Zobrist hashing for grids. It keeps a changing grid's fingerprint current under the rotations, reflections and shifts that you choose, so that a search can recognize layouts that it has already tried.

Add it to a Stet project with `stet add DIR local/gridprint`, where DIR is this folder.

```stet
import local/gridprint { Grid, Kinds, Rules, Seen }

fn main() {
  var kinds = Kinds()
  picture = kinds.add(:plain)
  right = kinds.add(:arrow)
  down = kinds.turned(right, :rotate_90)

  rules = Rules(kinds, turns: [:rotate_90], shifts: :both)
  var grid = Grid(rules, 15, 15), seen = Seen(rules)
  grid.set(0, 0, picture)
  grid.set(1, 0, right)
  first = grid.fingerprint()
  seen.add(grid)

  // The same layout, rotated and moved.
  grid.undo_to(0)
  grid.set(7, 3, picture)
  grid.set(7, 4, down)
  Console.print("{grid.fingerprint().value == first.value}")  // true

  if seen.add(grid) is :duplicate(found) {
    Console.print("layout {found.id}, after {found.transform.turn}")  // layout 0, after rotate_270
  }
}
```

demo/main.stet is a whole backtracking search for crossword layouts. Try it with `stet run demo/main.stet`.

## A week's job
A set can be saved as bytes, so that next week's search doesn't offer a layout again. The package touches no files itself.

```stet
import io

import local/gridprint { Grid, Kinds, Rules, Seen }

const archive: Path = "layouts.gridprint"
const archive_lock: Path = "layouts.gridprint.lock"

// Only a missing file starts a new archive. Any other failure ends the job, and leaves the file be.
fn load_archive(rules: Rules) -> Seen {
  bytes = io.read(archive) catch io.Error { reason: :missing, .. } { return Seen(rules) }
  Seen.load(rules, bytes)
}

fn main() {
  // Runs take turns from loading to saving, or one would overwrite another's layouts. The lock ends
  // with the run, even if that's killed. It has its own file, since saving replaces the archive's.
  _lock = io.lock(archive_lock)

  var kinds = Kinds()
  picture = kinds.add(:plain)
  clue = kinds.add(:arrow)  // Add next year's kinds after these. The first 64 are compact.
  rules = Rules(kinds, turns: [:transpose], shifts: :both)
  var seen = load_archive(rules), grid = Grid(rules, 15, 15)

  // Find seven layouts that no earlier week had.
  wanted = seen.count() + 7
  grid.set(0, 0, picture)
  for cell in 1..15 * 15 {
    if seen.count() == wanted { break }
    (x, y) = (cell % 15, cell / 15)
    grid.set(x, y, clue)
    if seen.add(grid) is :new(id) { Console.print("layout {id} has its clue at ({x}, {y})") }
    grid.undo()
  }

  io.save(archive, seen.save())
}
```

A run that starts during another waits for it, so any other job that saves this archive has to take the same lock. The lock's file stays, and never needs clearing up. If your package.stet limits the program, its `may edit` line has to name both files. Only use what a run printed if it ended without an error. This job is also demo/week.stet.

## Calls
| Call | What it does |
|-|-|
| `kinds.add(shape)` | Adds a kind of cell, with all its turned forms. The shapes are `:plain` ■, `:bar` ─, `:slash` /, `:swirl` ↻, `:arrow` →, `:diagonal_arrow` ↘, `:zigzag` Z and `:bent_arrow` ↴, which also suits any figure with no symmetry. |
| `kinds.turned(kind, turn)` | Returns another form, such as ↓ for →. |
| `Rules(kinds, turns, shifts, seed)` | Says which layouts are the same. `shifts` is `:fixed`, `:horizontal`, `:vertical` or `:both`. The seed is optional. |
| `Grid(rules, width, height)` | Makes a grid of `blank` cells. `Grid.of` also takes its cells, row by row. |
| `grid.set(x, y, kind)`, `grid.at(x, y)` | Change and read a cell. (0, 0) is at the top left. |
| `grid.fingerprint()` | Returns a u64 `value`, and the `orientation` that produced it. |
| `grid.undo()`, `grid.undo_to(count)` | Take back one `set`, or all since `grid.edit_count()` returned that count. |
| `grid.forget_history()` | Makes the edits permanent. Until then each takes 10 bytes. |
| `grid.frame()`, `grid.turned(turn)` | Return the rectangle that the fingerprint describes, and a turned copy. |
| `grid.transform_to(other)` | Returns the turn and shift that move one layout onto another, if there are any. |
| `seen.add(grid)` | Returns `:new(id)`, or `:duplicate(found)` with the earlier layout's id and the transform onto it. `seen.find(grid)` only looks. |
| `seen.get(id)` | Returns the layout as it was added, in a grid with nothing to undo, or none if the set never gave that id. |
| `seen.save()` | Returns the set as bytes, which depend only on its rules and on each id's layout. |
| `Seen.load(rules, bytes)` | Returns a set with these rules, and the saved layouts under their old ids. It fails with `Refusal.damaged` if the bytes aren't just what a set saved. Otherwise it fails with `Refusal.other_rules` unless the rules fit, as the next section describes. |
| `seen.merge(other)` | Adds the other set's layouts in the order of their ids, and returns what `add` answered for each. It fails with `Refusal.other_rules`, and changes nothing, unless their rules are equal. |

- The turns are `:rotate_90` (clockwise), `:rotate_180`, `:rotate_270`, `:flip_left_right`, `:flip_up_down`, `:transpose` and `:anti_transpose`, or `Orientation.all`. Any combination of allowed moves is allowed too.
- A shift slides all the cells that aren't blank together. It doesn't wrap around an edge.
- A fingerprint has up to 61 bits of information, so different layouts can share one, though rarely. `Seen` and `transform_to` confirm each match cell by cell. It isn't a cryptographic hash, and someone who knows the seed can make a collision. A set files the layouts of a crowded fingerprint by SHA-256, so that doesn't stall it.
- Turning layouts that are the same by their own orientations makes them look alike, unless two views of the layout collide in that way.
- A cell takes one byte, so `add` fails beyond 256 kinds, counting each form and blank. A side can be from 1 to 2^24 cells.
- A saved set's checksum catches accidents. It doesn't stop someone from writing a sound archive of other layouts.
- It's a panic to name a cell that's off the grid or a kind that isn't in its rules, to undo to a count that's out of reach, or to compare layouts with different rules.

## Which rules an archive loads under
An archive loads under the rules that it was saved with, and under any others that meet all of these:
- They have the same seed.
- They have the saved kinds in the same order, and perhaps more after those. Only the shapes are compared, so if two kinds of one shape trade places, the archive still loads and its cells change their meaning. Kinds that no layout uses don't make its layouts take more memory. But only the first 64, counting blank and each form, are kept compactly: a layout that uses a later one can take a byte for each cell in its frame, and about 90 more.
- They allow every saved turn, and shifts along every saved axis. They're *wider* if they allow something more. What counts is what they allow, combinations included, so transposing with vertical shifts covers horizontal shifts too.
- They don't make two of the saved layouts the same, as allowing mirrors does if the archive has both a layout and its mirror image. A set can't hold both, and dropping one would lose it and change the later ids.

The loaded set has your rules, and is like any other set with them. It saves them, so those bytes don't load under the old ones.

If wider rules are refused because two layouts would be the same, load the archive under its own rules. Then `get` each layout, make it again with `Grid.of`, and `add` it to a fresh set, which tells you its new id or the one that it repeats.

## The format of a saved set
What this version saves will load in every later one. Numbers are unsigned, with the lowest byte first.

| Bytes | What they hold |
|-:|-|
| 10 | `gridprint` in ASCII, and then the format's version, which is 1. |
| 1 | A bit for each allowed turn, combinations included. From the lowest, they're identity, rotate_90, rotate_180, rotate_270, flip_left_right, flip_up_down, transpose and anti_transpose. |
| 1 | The allowed shifts: 0 for fixed, 1 for horizontal, 2 for vertical and 3 for both. It's 0 or 3 if a turn swaps the axes. |
| 8 | The seed. |
| 1 | The number of shapes. |
| 1 each | The shapes, in the order that they were added. From 0, they're plain, bar, slash, swirl, arrow, diagonal_arrow, zigzag and bent_arrow. |
| 8 | The number of layouts. |
| | The layouts, in the order of their ids. No two are the same under the rules. |
| 4 | The CRC-32 of all the earlier bytes, as in gzip and PNG. |

A layout's cells go row by row from the top left, and it's written in one of two ways:
- **Whole,** if it's the first, or its page isn't the size of the one before. That's a 0, four bytes each for the width and the height, and a byte for each cell's kind.
- **As changes** to the one before, otherwise. That's a 1, and then pairs of bytes, up to the page's last cell. A pair has a number of unchanged cells to skip, and the kind of the cell after them. It skips as many as it can, but at most 255, and never the last cell.

Kind 0 is blank, and each shape's forms take the next numbers. They're in the order that the turns above first make them from the figure under Calls, so an arrow's are →, ↓, ← and ↑.

## Speed
A cell of kind k at (x, y) adds `value(k) * A^x * B^y`, modulo 2^61 - 1, to one sum for each allowed orientation, and a few vector instructions update them all. So `set`, `undo` and `fingerprint` never scan the grid. core/zobrist.stet has the details.

The package is tuned for backtracking searches on pages of up to 32 by 32:
- `set` works out the fingerprint, and up to 15 recent edits keep theirs, so undoing one only puts its cell back. An edit that's forgotten, or undone much later, can cost twice as much.
- A grid has tables of 128 bytes for each row and column, and 64 for each kind on each line of its shorter side. A copy shares them, and takes about 4 KB beside its cells and older edits. So to branch, copy a grid and don't make a new one.
- `Seen` keeps a layout as the cells in which it differs from a template, which is its guess at the search's start. One that's within five cells takes about 30 bytes. One that's up to 30 cells away takes 2 more bytes for each of them.
- It guesses from a grid's recent edits. If a search wanders, or makes each layout with `Grid.of`, new templates can add a quarter of a page to each layout's cost.
- A layout that's near no template, or has a larger page, takes a byte for each cell in its frame, and about 90 more. So can one that uses a kind after the 64th. A search only gets a template once two new layouts in a row are within 30 cells of each other.

bench/magazine.stet searches pages of 15 by 15, 21 by 21 and 17 by 25. At each size it takes 50 million steps, offers 10 million layouts and keeps a million. That takes about 2.5 s a size in a busy spell, and 33 MB at the peak.

These times are from bench/main.stet, with every symmetry allowed. All are from a shared Xeon with AVX-512, where a busy spell can double them.

| | 15 × 15 | 256 × 256 | 4096 × 4096 |
|-|-:|-:|-:|
| `set`, `fingerprint` and `undo` together | 17 ns | 20 ns | 25 ns |
| The same, when each edit moves the frame | 22 ns | 24 ns | 52 ns |
| `set` and `forget_history` together | 34 ns | 29 ns | 42 ns |
| Remembering a layout | 390 ns | 12 µs | 15 ms |
| Confirming a duplicate | 44 ns | 1.8 µs | 1.2 ms |
| Confirming a rotated duplicate | 44 ns | 55 µs | 110 ms |

### Archives
These are for the sets that bench/magazine.stet makes, in both of its modes, and come from test/archives.stet with the argument `full`. The merge is into an empty set, and gives one of the same size as loading does. Its answers aren't counted. The times are the least of two runs on the same machine.

| Search | Layouts | In memory | Saved | Loaded or merged | To save | To load | To merge |
|-|-:|-:|-:|-:|-:|-:|-:|
| 15 × 15, repeats | 973,942 | 29.6 MB | 7.9 MB | 30.4 MB | 0.12 s | 0.46 s | 0.48 s |
| 15 × 15, orders | 868,644 | 29.8 MB | 7.8 MB | 36.8 MB | 0.11 s | 0.40 s | 0.43 s |
| 21 × 21, repeats | 974,281 | 28.8 MB | 8.7 MB | 30.1 MB | 0.17 s | 0.65 s | 0.81 s |
| 21 × 21, orders | 934,922 | 30.8 MB | 9.1 MB | 35.6 MB | 0.18 s | 0.70 s | 0.63 s |
| 17 × 25, repeats | 974,394 | 29.6 MB | 8.7 MB | 30.5 MB | 0.12 s | 0.51 s | 0.47 s |
| 17 × 25, orders | 865,773 | 29.0 MB | 8.4 MB | 36.4 MB | 0.16 s | 0.64 s | 0.45 s |

- Loading under wider rules takes about the same time and memory. Saved with no turns or shifts, these six sets loaded under the search's rules in 0.5 to 0.8 s, where their own bytes took 0.4 to 0.8 s in the same two runs. If wider rules are refused for making two layouts the same, the layouts are read up to twice, so that damage is reported first.
- A layout is saved in about 9 bytes if it's a few cells from the one before. It takes 2 bytes for each cell that differs, and about 2 for every 256 that don't. One whose page has another size takes a byte for each cell, even if it's blank.
- So keep a page's layouts together, and don't let searches take turns in one set. A million layouts from 15 by 15, 21 by 21 and 17 by 25 save as 373 MB if those take turns, and 19 MB if they come one after another. In turn they're also kept whole in memory, and take up to twice as long to load or merge. Searches that run side by side can each have a set, and be merged afterward.
- Turns between different starts on one size of page cost more. Each layout is then about 150 changes from the one before on 21 by 21, and a million take 300 MB, and about 10 s to load or merge.
- Saving and loading cost a whole page for each layout, however few of its cells are filled. On 4096 by 4096, that's at least 131 KB and several milliseconds each, and `get` takes longer still.
- Merging a layout whose page is over 32 cells wide or tall only costs its frame, as adding it does. On 4096 by 4096, 20,000 layouts of up to four cells merge in under 0.01 s. Along an axis with no shifts, the frame covers the whole page.
- Loading takes time and memory in proportion to the bytes, even forged ones. At worst a byte stands for 128 cells, or for two rows or columns of a grid's tables.
- `get` makes a new grid, as `Grid.of` does. `load`, and `merge` for pages of up to 32 by 32, reuse one while the page's size stays the same. Until they return, they also keep one for each size that comes back, which takes about 7 KB and 2 bytes a cell, besides the tables that those grids share.

## What's proved, and what's tested
Two layouts are *the same* if an allowed turn and shift takes every cell of one to that cell, turned, in the other. core/model/ has this definition, and those of a frame, a fingerprint, a merge and an archive. The claims are on `Grid`, `Seen` and `Rules`, and in core/proved.stet.

These are proved, for any rules and any size of grid:
- **Symmetry.** Layouts that are the same have equal fingerprint values. A layout is the same as itself, and as what `turned` makes of it with an allowed turn. Being the same goes both ways, and two layouts that are the same as a third are the same as each other.
- **Edits.** After any edits and undos, a grid has the fingerprint, orientation and frame of a fresh grid with its cells. The orientation is an allowed one, and is the first that gives the value. Along an axis with shifts, the frame runs from the first filled line to the last.
- **Undo.** `set` changes the cell that it names and no other. `undo` and `undo_to` restore the cells, the fingerprint and the frame, however many edits they take back, and earlier edits can still be undone. `edit_count` starts at 0, and each `set` adds 1.
- **Comparing.** `transform_to` returns a transform exactly when two layouts are the same, and its turn and shift move the first onto the second. `turned` puts each cell, turned, where it belongs.
- **Duplicates.** `Seen.find` and `Seen.add` report a duplicate exactly when the same layout was added before, whichever fingerprints collide. The transform moves the grid onto the layout that was added under that id, and later adds leave that layout alone. A layout that `add` called a duplicate is recognized from then on too, however it's turned or moved. Both calls always end.
- **Getting back.** `get` returns a grid for just the ids that the set gave. It has the set's rules, an edit count of 0, and the page and cells that were added under that id.
- **No repeats.** No two of a set's ids have the same layout, whether it was searched for, merged or loaded from any bytes.
- **Merging.** `merge` always ends. It fails exactly when the rules differ, and then changes nothing. Otherwise the old ids keep their layouts, and each of the other's, in order, either gets the next id or is a duplicate whose transform moves it onto one that's already there. Nothing else is added.
- **Saving and loading.** The bytes depend only on the rules and on each id's layout. Loading them under the same rules succeeds, and gives a set that has the same layouts under the same ids, recognizes just what the first did, and saves the same bytes.
- **Damage.** Saved bytes with any one byte changed are refused as damaged, under any rules. `load` always ends, whatever bytes it's given.
- **Wider rules and more kinds.** If an archive loads, the set has your rules, and each id has the page and cells that it had. That layout is found under that id, however it's turned or moved within your rules. An undamaged archive is refused only if `load` finds that your rules don't fit it, or that they make two saved layouts the same. Either way, the reason is other rules. A load that succeeds reads the layouts once.
- **Kinds.** `kinds.add` fails only if there's no room. Its forms are all new, and the earlier kinds turn as they did. Turning a kind twice gives what the combined turn does, and only blank turns into blank.
- **Rules.** The allowed turns are just the combinations of those that you chose. `Seen.add` and `Seen.find` check a grid's rules on every call, and the check passes exactly when they're the set's.
- **Work.** `undo` and `fingerprint` never allocate memory. `set` may, as its history grows, but not to work out the new frame and fingerprint. It hashes at most one cell.

This is where the proofs stop:
- Most don't rule out a panic. They cover the calls that return, and assume that the package's functions that they name return too. That a valid call doesn't panic, and that a caller's mistake does, are only tested.
- `load` is proved not to panic as it reads the checksum, the rules and the cells. That it then builds the set quickly, and without a panic, is only tested. test/collisions.stet loads 65,536 layouts that share a fingerprint.
- Which rules fit an archive, beyond its own, is only tested. So it isn't proved that wider rules or more kinds are accepted, or that another seed, other kinds or fewer moves are refused. The tests try every pair of the 30 choices of turns and shifts.
- These are only tested too: that more kinds alone never make two saved layouts the same, or change an answer; that bytes which were cut short, added to or forged are damaged; that the bytes are as this page describes them; and that where several transforms would do, a merge or a loaded set reports the one that `add` would have.
- That each turn does what its name says, so that `:rotate_90` is clockwise, is only tested. So is that each shape turns as its picture does, so that → becomes ↓, against drawings of all eight.
- That `set`, `undo` and `fingerprint` never scan the grid is only tested, since the claims on work count calls and not loops. test/edit_times.stet times five patterns of edits on large, wide and tall grids, and fails if any takes over 8 times as long as on 4 by 4. It can miss a scan that comes once in thousands of edits. The times under Speed are only measured.
- That 2^61 - 1 is prime isn't proved. The two inverses that rely on it are checked whenever a grid is made.
- That different layouts seldom share a fingerprint, and that a seed gives the same values in every version, are only tested.

The tests also compare whole grids, with all eight shapes, against a model that turns pictures, and bit for bit against the plain version in test/helpers/plain.stet. Others check counts from Burnside's lemma, long searches on large grids, searches that share a set across sizes of page, and the memory that copies of a grid take. Archives are compared with a plain writer, and with bytes from the first version that were worked out by hand. test/archives.stet checks the sizes of the saved, loaded and merged sets for shortened runs of the magazine's searches, and of the same sets loaded from narrower rules. test/unused_kinds.stet checks a set's memory with 65 and 256 kinds. test/pages_in_turn.stet times loading and merging for up to 150 sizes that take turns, and limits the memory for a thousand. test/large.stet times a merge on 4096 by 4096. The week's job is tested on a simulated disk, with a second run, a kill or a power cut at each of its file operations.
