# Notes

## Open questions
None.

## Rules that must always hold
1. Each string runs from its own kite to its own flyer, through cells that share a side.
2. Every cell belongs to exactly one string, so no strings cross and no cell is left empty.
3. There's only one way to join the pairs, even for someone who leaves cells empty.
4. No kite starts in a cell that shares a side with its own flyer's, though the two may touch at a corner.
5. The sheet shows the puzzle that was checked, and its answer key solves that puzzle.
6. The grade follows from the detours that the answer needs, and more detours never earn an easier grade.
7. A grade, a size and a seed give the same puzzle in every build, alone or in a book, since its answer may be printed weeks later.
8. No puzzle is in a book twice, even turned or mirrored, whatever its letters and whichever end of a pair is the kite.
9. The page that a puzzle points to has, under that puzzle's number, the answer that solves it.
10. A book never has some other puzzle in place of one that was asked for by its seed.
11. Two books never mix. A run leaves a folder that holds anything untouched, saves and removes pages only in the folder that it found empty, and exits with 0 only if it saved its whole book there.

## Other rules
- The pairs are lettered A to H and then J, since an I is easily taken for a string.
- A size with no grade is calm at 5 and 6, breezy at 7, gusty at 8, and stormy at 9 and 10.
- A grade in a size that it doesn't come in is refused as a wrong option.
- `--help` prints the help as soon as it's read, so nothing after it is refused, not even a second `--help`.
- Any 64-bit integer is a seed, and a random one is below 1,000,000.
- The spec's "key" is both a legend of who flies which kite and the answer.
- A count or a size in a book's list is plain digits, with no sign.
- Skipping a seed whose puzzle repeats a favorite moves later entries' seeds up too, so `calm,calm@5,breezy --seed 5` has seeds 6, 5 and 7.
- `--seed` can have a plus sign, unlike a favorite's seed. Leading zeros are dropped, and `-0` is 0.
- The first thing in a folder is the first by code point, so `.DS_Store` comes before `Notes`, and that before `art`.
- Of two runs that save in one folder at once, the second waits, and then finds that it isn't empty.
- Saving also fails if a page is removed before the last one is saved, even though the folder stays.
- A folder that was made for a book stays, empty, if saving fails. If only printing the contents fails, the book stays too.
- A festival's name keeps its spaces, and may start with a dash. Any Unicode white space counts as a space, but a name of invisible characters, such as a zero-width space, is allowed. One that isn't UTF-8 is refused.
- A letter is whatever Unicode calls one, so an accent, an emoji or an invisible direction mark doesn't decide which way a name reads.
- The name goes between the bunting and the page's heading, which shrinks to make room. A long name is set smaller.
