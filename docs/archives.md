# Archives
An archive is the bytes that `seen.save()` returns. [README.md](../README.md) has a job that keeps one in a file, and [speed.md](speed.md) says what saving and loading cost.

## Which rules an archive loads under
An archive loads under the rules that it was saved with, and under any others that meet all of these:
- They have the same seed.
- They have the saved kinds in the same order, and perhaps more after those. Only the shapes are compared, so if two kinds of one shape trade places, the archive still loads and its cells change their meaning. Kinds that no layout uses don't make its layouts take more memory. But only the first 64, counting blank and each form, are kept compactly: a layout that uses a later one can take a byte for each cell in its frame, and about 90 more.
- They allow every saved turn, and shifts along every saved axis. They're *wider* if they allow something more. What counts is what they allow, combinations included, so transposing with vertical shifts covers horizontal shifts too.
- They don't make two of the saved layouts the same, as allowing mirrors does if the archive has both a layout and its mirror image. A set can't hold both, and dropping one would lose it and change the later ids.

The loaded set has your rules, and is like any other set with them. It saves them, so those bytes don't load under the old ones.

If wider rules are refused because two layouts would be the same, load the archive under its own rules. Then `get` each layout, make it again with `Grid.of`, and `add` it to a fresh set, which tells you its new id or the one that it repeats.

## The format of a saved set
What this version saves will load in every later one. Numbers are unsigned, with the lowest byte first.

| Bytes | What they hold |
|-:|-|
| 10 | `gridprint` in ASCII, and then the format's version, which is 1. |
| 1 | A bit for each allowed turn, combinations included. From the lowest, they're identity, rotate_90, rotate_180, rotate_270, flip_left_right, flip_up_down, transpose and anti_transpose. |
| 1 | The allowed shifts: 0 for fixed, 1 for horizontal, 2 for vertical and 3 for both. It's 0 or 3 if a turn swaps the axes. |
| 8 | The seed. |
| 1 | The number of shapes. |
| 1 each | The shapes, in the order that they were added. From 0, they're plain, bar, slash, swirl, arrow, diagonal_arrow, zigzag and bent_arrow. |
| 8 | The number of layouts. |
| | The layouts, in the order of their ids. No two are the same under the rules. |
| 4 | The CRC-32 of all the earlier bytes, as in gzip and PNG. |

A layout's cells go row by row from the top left, and it's written in one of two ways:
- **Whole,** if it's the first, or its page isn't the size of the one before. That's a 0, four bytes each for the width and the height, and a byte for each cell's kind.
- **As changes** to the one before, otherwise. That's a 1, and then pairs of bytes, up to the page's last cell. A pair has a number of unchanged cells to skip, and the kind of the cell after them. It skips as many as it can, but at most 255, and never the last cell.

Kind 0 is blank, and each shape's forms take the next numbers. They're in the order that the turns above first make them from the figure in [calls.md](calls.md), so an arrow's are →, ↓, ← and ↑.
