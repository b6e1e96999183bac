# Speed and memory
A fingerprint is a Zobrist hash, which is made of a random value for each cell. A cell of kind k at (x, y) adds `value(k) * A^x * B^y`, modulo 2^61 - 1, to one sum for each allowed orientation, and a few vector instructions update them all. So `set`, `undo` and `fingerprint` never scan the grid. core/zobrist.stet has the details.

The package is tuned for backtracking searches on pages of up to 32 by 32:
- `set` works out the fingerprint, and up to 15 recent edits keep theirs, so undoing one only puts its cell back. An edit that's forgotten, or undone much later, can cost twice as much.
- A grid has tables of 128 bytes for each row and column, and 64 for each kind on each line of its shorter side. A copy shares them, and takes about 4 KB beside its cells and older edits. So to branch, copy a grid and don't make a new one.
- `Seen` keeps a layout as the cells in which it differs from a template, which is its guess at the search's start. One that's within five cells takes about 30 bytes. One that's up to 30 cells away takes 2 more bytes for each of them.
- It guesses from a grid's recent edits. If a search wanders, or makes each layout with `Grid.of`, new templates can add a quarter of a page to each layout's cost.
- A layout that's near no template, or has a larger page, takes a byte for each cell in its frame, and about 90 more. So can one that uses a kind after the 64th. A search only gets a template once two new layouts in a row are within 30 cells of each other.

bench/magazine.stet searches pages of 15 by 15, 21 by 21 and 17 by 25. At each size it takes 50 million steps, offers 10 million layouts and keeps a million. That takes about 2.5 s a size in a busy spell, and 33 MB at the peak.

These times are from bench/main.stet, with every symmetry allowed. All are from a shared Xeon with AVX-512, where a busy spell can double them.

| | 15 × 15 | 256 × 256 | 4096 × 4096 |
|-|-:|-:|-:|
| `set`, `fingerprint` and `undo` together | 17 ns | 20 ns | 25 ns |
| The same, when each edit moves the frame | 22 ns | 24 ns | 52 ns |
| `set` and `forget_history` together | 34 ns | 29 ns | 42 ns |
| Remembering a layout | 390 ns | 12 µs | 15 ms |
| Confirming a duplicate | 44 ns | 1.8 µs | 1.2 ms |
| Confirming a rotated duplicate | 44 ns | 55 µs | 110 ms |

## Archives
These are for the sets that bench/magazine.stet makes, in both of its modes, and come from test/archives.stet with the argument `full`. The merge is into an empty set, and gives one of the same size as loading does. Its answers aren't counted. The times are the least of two runs on the same machine.

| Search | Layouts | In memory | Saved | Loaded or merged | To save | To load | To merge |
|-|-:|-:|-:|-:|-:|-:|-:|
| 15 × 15, repeats | 973,942 | 29.6 MB | 7.9 MB | 30.4 MB | 0.12 s | 0.46 s | 0.48 s |
| 15 × 15, orders | 868,644 | 29.8 MB | 7.8 MB | 36.8 MB | 0.11 s | 0.40 s | 0.43 s |
| 21 × 21, repeats | 974,281 | 28.8 MB | 8.7 MB | 30.1 MB | 0.17 s | 0.65 s | 0.81 s |
| 21 × 21, orders | 934,922 | 30.8 MB | 9.1 MB | 35.6 MB | 0.18 s | 0.70 s | 0.63 s |
| 17 × 25, repeats | 974,394 | 29.6 MB | 8.7 MB | 30.5 MB | 0.12 s | 0.51 s | 0.47 s |
| 17 × 25, orders | 865,773 | 29.0 MB | 8.4 MB | 36.4 MB | 0.16 s | 0.64 s | 0.45 s |

- Loading under wider rules takes about the same time and memory. Saved with no turns or shifts, these six sets loaded under the search's rules in 0.5 to 0.8 s, where their own bytes took 0.4 to 0.8 s in the same two runs. If wider rules are refused for making two layouts the same, the layouts are read up to twice, so that damage is reported first.
- A layout is saved in about 9 bytes if it's a few cells from the one before. It takes 2 bytes for each cell that differs, and about 2 for every 256 that don't. One whose page has another size takes a byte for each cell, even if it's blank.
- So keep a page's layouts together, and don't let searches take turns in one set. A million layouts from 15 by 15, 21 by 21 and 17 by 25 save as 373 MB if those take turns, and 19 MB if they come one after another. In turn they're also kept whole in memory, and take up to twice as long to load or merge. Searches that run side by side can each have a set, and be merged afterward.
- Turns between different starts on one size of page cost more. Each layout is then about 150 changes from the one before on 21 by 21, and a million take 300 MB, and about 10 s to load or merge.
- Saving and loading cost a whole page for each layout, however few of its cells are filled. On 4096 by 4096, that's at least 131 KB and several milliseconds each, and `get` takes longer still.
- Merging a layout whose page is over 32 cells wide or tall only costs its frame, as adding it does. On 4096 by 4096, 20,000 layouts of up to four cells merge in under 0.01 s. Along an axis with no shifts, the frame covers the whole page.
- Loading takes time and memory in proportion to the bytes, even forged ones. At worst a byte stands for 128 cells, or for two rows or columns of a grid's tables.
- `get` makes a new grid, as `Grid.of` does. `load`, and `merge` for pages of up to 32 by 32, reuse one while the page's size stays the same. Until they return, they also keep one for each size that comes back, which takes about 7 KB and 2 bytes a cell, besides the tables that those grids share.
