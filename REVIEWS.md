# Reviews

## 2027-01-08, at 8b697e7
**No bug found.** Three things are for the owner to decide.

### What I tried
All of it was from a separate program that added the package with `stet add`.
- 3,000 random searches with 3.3 million offers, against a model of my own. They mixed turns, shifts and seeds, 2 to 256 kinds, sides of 1 to 65, long undos and several sizes of page in one set. Every id and transform was right, and no two different layouts shared a fingerprint.
- Each of those sets was saved, loaded, merged into an empty set and into itself, and loaded under the same or wider rules, sometimes with more kinds. The 2,620 that loaded found every layout after a turn and a shift. The other 380 were refused, and the model found a repeat in just those.
- Changed and shortened archives with a right checksum. None panicked, or gave a set with a repeat.
- The magazine's searches, at full size, loaded under every turn and shift in 0.5 to 0.8 s.
- A page of 2^24 by 1, saved, loaded under wider rules and found again on a page of 1 by 2^24.
- Both of the README's programs. The week's job goes on where it stopped, and refuses an empty or shortened file without overwriting it.

### For the owner to decide
1. **An archive from a thorough search may not load once mirrors are allowed.** This is the open question in NOTES.md, and the project's own demo meets it. Its 255 layouts, saved under transposing and shifts, are refused if either flip or a quarter turn is added. One layout and its mirror image are enough. Nothing is lost, but the refusal says only "the layouts were kept under other rules", just as for a wrong seed, and doesn't name the pair. The way round it took 17 to 22 s for a million layouts, which is what the last ticket set out to avoid. Should this have its own reason, or a call that drops the repeats and reports the new ids?
2. **A new kind that's added before an old one of the same shape takes over its cells, with no warning.** Save a 1 by 1 page with a picture, where that's the only plain kind. Next year, add a plain advert and then the picture. The archive loads, the picture's page isn't found, and an advert's page is called a duplicate. The archive ticket asks only for the same shapes in the same order, and the package has no names to compare. Is a warning in the README enough?
3. **Small layouts on large pages are slow to merge, save and load,** since each costs as much as its whole page. With every turn and shift, 20,000 layouts of up to four cells on a 4096 by 4096 page took 14 ms to add, and 95 s to merge into an empty set. On 1024 by 1024, 10,000 took 5 ms to add, 2 s to merge, 1.6 s to save as 83 MB, and 3 s to load. The package is tuned for pages of up to 32 by 32, and the README gives the saved size, but not this cost of a merge. Do such pages matter?

## 2027-01-08, at 419878e
**No bug found.** This looked where the review above didn't. Three more things are for the owner to decide.

### What I tried
- **Earlier versions.** 300 searches of 1,500 steps gave the same fingerprints, orientations, frames, ids and transforms at the end of each of the five earlier jobs, from b358827 on. They also saved the same bytes as at bdb1b21, before wider rules.
- **Other builds.** Those searches gave the same answers and bytes in a development build, without AVX-512, as Wasm and as JavaScript. They took 2 s natively, 4 s as Wasm and 3 minutes as JavaScript. A program that adds the package also passes `stet release`.
- **Threads.** 32 searches ran in parallel on copies of one grid, all reading one set. Merged, they saved the same bytes as when they ran one by one.
- **Ties.** Every layout on the smallest pages, for each of the eight shapes and the 30 choices of moves, 7.7 million in all. Two had the same id just when they had the same fingerprint, and just when their own orientations made them look alike.
- **Scale.** 110 million layouts were added, saved and loaded, with no slowing down, and a million of them were found again under their ids. So was a layout in the far corner of a page of over 2^32 cells, whose archive was 4.3 GB.
- **Collisions with turns and shifts.** 32,768 layouts that were built to collide were loaded under wider rules, where up to 6,171 still shared a fingerprint. After a turn and a shift, each had the right id and transform.
- **The format.** A writer in Python, made from the README's description, gave the same layout bytes and checksums for 400 archives, with changes on both sides of the longest skip.

### For the owner to decide
1. **The README's week's job loses layouts if two runs overlap.** I ran it beside a copy that searches from another first cell. Each printed seven new layouts and ended without an error, but the archive had 7 and not 14, five times out of five. So a later week would offer the lost ones again. Two runs of the same job both printed layouts 7 to 13. The package isn't at fault, but callers will copy the example. Should it guard against a second run, or say to run one at a time?
2. **A set whose searches take turns on pages of different sizes is slow to load and merge, and large to save.** These are a million layouts, each four edits from a start of 15 by 15, 21 by 21 or 17 by 25, with every turn and shift. Each search took under a second, and the loaded and merged sets had every layout. The README says that a change of size writes a whole page and makes a new grid, but not that it can cost this much. Changing size every 100 layouts loaded in about 2 s. Will searches be mixed this finely?

   | Order of the sizes | Kinds | Saved | To load | To merge |
   |-|-:|-:|-:|-:|
   | One after another | 14 | 18 MB | 0.7 s | 1.1 s |
   | One after another | 254 | 18 MB | 1.2 s | 1.8 s |
   | In turn | 14 | 373 MB | 12 s | 13 s |
   | In turn | 254 | 373 MB | 70 s | 63 s |
3. **Adding a 65th kind makes an old archive take ten times the memory,** even if no layout uses the new kinds. Loading a million layouts of 21 by 21 peaked at 49 MB under 14 or 64 kinds, and at 499 MB under 65. The README gives the limit under Speed, but not where it says that next year's kinds may be added. Is the magazine likely to pass 64, counting each turned form?
