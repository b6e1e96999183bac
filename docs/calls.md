# The calls
This page lists what a caller can use. [README.md](../README.md) introduces the package.

| Call | What it does |
|-|-|
| `kinds.add(shape)` | Adds a kind of cell, with all its turned forms. The shapes are `:plain` ■, `:bar` ─, `:slash` /, `:swirl` ↻, `:arrow` →, `:diagonal_arrow` ↘, `:zigzag` Z and `:bent_arrow` ↴, which also suits any figure with no symmetry. |
| `kinds.turned(kind, turn)` | Returns another form, such as ↓ for →. |
| `Rules(kinds, turns, shifts, seed)` | Says which layouts are the same. `shifts` is `:fixed`, `:horizontal`, `:vertical` or `:both`. The seed is optional. |
| `Grid(rules, width, height)` | Makes a grid of `blank` cells. `Grid.of` also takes its cells, row by row. |
| `grid.set(x, y, kind)`, `grid.at(x, y)` | Change and read a cell. (0, 0) is at the top left. |
| `grid.fingerprint()` | Returns a u64 `value`, and the `orientation` that produced it. |
| `grid.undo()`, `grid.undo_to(count)` | Take back one `set`, or all since `grid.edit_count()` returned that count. |
| `grid.forget_history()` | Makes the edits permanent. Until then each takes 10 bytes. |
| `grid.frame()`, `grid.turned(turn)` | Return the rectangle that the fingerprint describes, and a turned copy. |
| `grid.transform_to(other)` | Returns the turn and shift that move one layout onto another, if there are any. |
| `seen.add(grid)` | Returns `:new(id)`, or `:duplicate(found)` with the earlier layout's id and the transform onto it. `seen.find(grid)` only looks. |
| `seen.get(id)` | Returns the layout as it was added, in a grid with nothing to undo, or none if the set never gave that id. |
| `seen.save()` | Returns the set as bytes, which depend only on its rules and on each id's layout. |
| `Seen.load(rules, bytes)` | Returns a set with these rules, and the saved layouts under their old ids. It fails with `Refusal.damaged` if the bytes aren't just what a set saved. Otherwise it fails with `Refusal.other_rules` unless the rules fit, as [archives.md](archives.md) describes. |
| `seen.merge(other)` | Adds the other set's layouts in the order of their ids, and returns what `add` answered for each. It fails with `Refusal.other_rules`, and changes nothing, unless their rules are equal. |

## Details and limits
- The turns are `:rotate_90` (clockwise), `:rotate_180`, `:rotate_270`, `:flip_left_right`, `:flip_up_down`, `:transpose` and `:anti_transpose`, or `Orientation.all`. Any combination of allowed moves is allowed too. So shifts along one axis extend to both if an allowed turn swaps the axes.
- A shift slides all the cells that aren't blank together. It doesn't wrap around an edge.
- A fingerprint has up to 61 bits of information, so different layouts can share one, though rarely. `Seen` and `transform_to` confirm each match cell by cell. It isn't a cryptographic hash, and someone who knows the seed can make a collision. A set files the layouts of a crowded fingerprint by SHA-256, so that doesn't stall it.
- Turning layouts that are the same by their own orientations makes them look alike, unless two views of the layout collide in that way.
- A cell takes one byte, so `add` fails beyond 256 kinds, counting each form and blank. A side can be from 1 to 2^24 cells.
- A saved set's checksum catches accidents. It doesn't stop someone from writing a sound archive of other layouts.
- It's a panic to name a cell that's off the grid or a kind that isn't in its rules, to undo to a count that's out of reach, or to compare layouts with different rules.
