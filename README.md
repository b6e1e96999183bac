# gridprint
Zobrist hashing for grids. It keeps a changing grid's fingerprint current under the rotations, reflections and shifts that you choose, so that a search can recognize layouts that it has already tried.

Add it to a Stet project with `stet add DIR local/gridprint`, where DIR is this folder.

```stet
import local/gridprint { Grid, Kinds, Rules, Seen }

fn main() {
  var kinds = Kinds()
  picture = kinds.add(:plain)
  right = kinds.add(:arrow)
  down = kinds.turned(right, :rotate_90)

  rules = Rules(kinds, turns: [:rotate_90], shifts: :both)
  var grid = Grid(rules, 15, 15), seen = Seen(rules)
  grid.set(0, 0, picture)
  grid.set(1, 0, right)
  first = grid.fingerprint()
  seen.add(grid)

  // The same layout, rotated and moved.
  grid.undo_to(0)
  grid.set(7, 3, picture)
  grid.set(7, 4, down)
  Console.print("{grid.fingerprint().value == first.value}")  // true

  if seen.add(grid) is :duplicate(found) {
    Console.print("layout {found.id}, after {found.transform.turn}")  // layout 0, after rotate_270
  }
}
```

demo/main.stet is a whole backtracking search for crossword layouts. Try it with `stet run demo/main.stet`.

## Calls
| Call | What it does |
|-|-|
| `kinds.add(shape)` | Adds a kind of cell, with all its turned forms. The shapes are `:plain` ■, `:bar` ─, `:slash` /, `:swirl` ↻, `:arrow` →, `:diagonal_arrow` ↘, `:zigzag` Z and `:bent_arrow` ↴, which also suits any figure with no symmetry. |
| `kinds.turned(kind, turn)` | Returns another form, such as ↓ for →. |
| `Rules(kinds, turns, shifts, seed)` | Says which layouts are the same. `shifts` is `:fixed`, `:horizontal`, `:vertical` or `:both`. The seed is optional. |
| `Grid(rules, width, height)` | Makes a grid of `blank` cells. `Grid.of` also takes its cells, row by row. |
| `grid.set(x, y, kind)`, `grid.at(x, y)` | Change and read a cell. (0, 0) is at the top left. |
| `grid.fingerprint()` | Returns a u64 `value`, and the `orientation` that produced it. |
| `grid.undo()`, `grid.undo_to(count)` | Take back one `set`, or all since `grid.edit_count()` returned that count. |
| `grid.forget_history()` | Makes the edits permanent. Until then each takes 10 bytes. |
| `grid.frame()`, `grid.turned(turn)` | Return the rectangle that the fingerprint describes, and a turned copy. |
| `grid.transform_to(other)` | Returns the turn and shift that move one layout onto another, if there are any. |
| `seen.add(grid)` | Returns `:new(id)`, or `:duplicate(found)` with the earlier layout's id and the transform onto it. `seen.find(grid)` only looks. |

- The turns are `:rotate_90` (clockwise), `:rotate_180`, `:rotate_270`, `:flip_left_right`, `:flip_up_down`, `:transpose` and `:anti_transpose`, or `Orientation.all`. Any combination of allowed moves is allowed too.
- A shift slides all the cells that aren't blank together. It doesn't wrap around an edge.
- A fingerprint has up to 61 bits of information, so different layouts can share one, though rarely. `Seen` and `transform_to` confirm each match cell by cell. It isn't a cryptographic hash.
- A cell takes one byte, so `add` fails beyond 256 kinds, counting each form and blank. A side can be from 1 to 2^24 cells.
- It's a panic to name a cell that's off the grid or a kind that isn't in its rules, to undo to a count that's out of reach, or to compare layouts with different rules.

## Speed
A cell of kind k at (x, y) adds `value(k) * A^x * B^y`, modulo 2^61 - 1, to one sum for each allowed orientation, and a few vector instructions update them all. So `set`, `undo` and `fingerprint` never scan the grid. core/zobrist.stet has the details.

The package is tuned for backtracking searches on pages of up to 32 by 32:
- `set` works out the fingerprint, and up to 15 recent edits keep theirs, so undoing one only puts its cell back. An edit that's forgotten, or undone much later, can cost twice as much.
- A small grid that's edited a lot makes a table of keys, of up to 512 KB. That takes one `set` some tens of microseconds.
- `Seen` keeps a layout as the cells in which it differs from its search's start. One that's within five cells takes about 30 bytes. One that's up to 30 cells away takes 2 more bytes for each of them.
- A layout that's near no other, or has a larger page or over 64 kinds, takes a byte for each cell in its frame, and about 70 more.

bench/magazine.stet searches pages of 15 by 15, 21 by 21 and 17 by 25. At each size it takes 50 million steps, offers 10 million layouts and keeps a million. That takes about 1.5 s a size, and 33 MB at the peak.

These times are from bench/main.stet, with every symmetry allowed. All are from a shared Xeon with AVX-512, where a busy spell can double them.

| | 15 × 15 | 256 × 256 | 4096 × 4096 |
|-|-:|-:|-:|
| `set`, `fingerprint` and `undo` together | 17 ns | 20 ns | 25 ns |
| The same, when each edit moves the frame | 22 ns | 24 ns | 52 ns |
| `set` and `forget_history` together | 34 ns | 29 ns | 42 ns |
| Remembering a layout | 390 ns | 12 µs | 15 ms |
| Confirming a duplicate | 44 ns | 1.8 µs | 1.2 ms |
| Confirming a rotated duplicate | 44 ns | 55 µs | 110 ms |

## What's proved, and what's tested
These are proved, for calls that return:
- `set` changes the cell that it names and no other, and an `undo` after it restores the cells and the history.
- `undo` and `fingerprint` never allocate.
- The cell by cell comparison that `transform_to` uses finds a turn exactly when an allowed one takes every cell in one frame to the same cell in the other. Finding the frames and the table of how each kind turns are only tested.
- Turns combine and invert as they do on a real grid, and multiplying two numbers modulo 2^61 - 1 is exact.

These are only tested, against a plain model on generated layouts, against counts from Burnside's lemma, and on large grids:
- `Seen` reports a duplicate only if an allowed turn takes every cell in the grid's frame to the same cell in the stored layout, even when every fingerprint collides.
- Layouts that are related by an allowed symmetry have equal fingerprints, and `Seen` recognizes them.
- Any edits and undos give the same fingerprint as starting fresh.
- The orientations and shifts that are reported are right, and the allowed turns are just the combinations of those that you chose.
- Fingerprints, frames, ids and transforms are bit for bit those of the plain version in tests/plain.tests.

That an edit's time hardly depends on the grid's size is only measured.
