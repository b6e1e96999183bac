# Reviews

## 2027-01-08, at 8b697e7
**No bug found.** Three things are for the owner to decide.

### What I tried
All of it was from a separate program that added the package with `stet add`.
- 3,000 random searches with 3.3 million offers, against a model of my own. They mixed turns, shifts and seeds, 2 to 256 kinds, sides of 1 to 65, long undos and several sizes of page in one set. Every id and transform was right, and no two different layouts shared a fingerprint.
- Each of those sets was saved, loaded, merged into an empty set and into itself, and loaded under the same or wider rules, sometimes with more kinds. The 2,620 that loaded found every layout after a turn and a shift. The other 380 were refused, and the model found a repeat in just those.
- Changed and shortened archives with a right checksum. None panicked, or gave a set with a repeat.
- The magazine's searches, at full size, loaded under every turn and shift in 0.5 to 0.8 s.
- A page of 2^24 by 1, saved, loaded under wider rules and found again on a page of 1 by 2^24.
- Both of the README's programs. The week's job goes on where it stopped, and refuses an empty or shortened file without overwriting it.

### For the owner to decide
1. **An archive from a thorough search may not load once mirrors are allowed.** This is the open question in NOTES.md, and the project's own demo meets it. Its 255 layouts, saved under transposing and shifts, are refused if either flip or a quarter turn is added. One layout and its mirror image are enough. Nothing is lost, but the refusal says only "the layouts were kept under other rules", just as for a wrong seed, and doesn't name the pair. The way round it took 17 to 22 s for a million layouts, which is what the last ticket set out to avoid. Should this have its own reason, or a call that drops the repeats and reports the new ids?
2. **A new kind that's added before an old one of the same shape takes over its cells, with no warning.** Save a 1 by 1 page with a picture, where that's the only plain kind. Next year, add a plain advert and then the picture. The archive loads, the picture's page isn't found, and an advert's page is called a duplicate. The archive ticket asks only for the same shapes in the same order, and the package has no names to compare. Is a warning in the README enough?
3. **Small layouts on large pages are slow to merge, save and load,** since each costs as much as its whole page. With every turn and shift, 20,000 layouts of up to four cells on a 4096 by 4096 page took 14 ms to add, and 95 s to merge into an empty set. On 1024 by 1024, 10,000 took 5 ms to add, 2 s to merge, 1.6 s to save as 83 MB, and 3 s to load. The package is tuned for pages of up to 32 by 32, and the README gives the saved size, but not this cost of a merge. Do such pages matter?
