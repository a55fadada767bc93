# Notes

## Open questions
- The spec says that no pair starts in "neighboring cells". Here those are cells that share a side, so a kite may touch its flyer at a corner, as A does in `--grade breezy --size 6 --seed 131`. That's about 1 puzzle in 100, and 6 in 100 for gusty at size 7. Should corners count too? Those seeds would then make other puzzles, against rule 7.
- The spec asks for "a key". That could be a legend of who flies which kite, or the answer, so the sheet has both.
- The spec doesn't say what a detour is. Here it's a step that takes a string farther from its flyer, counted in rows plus columns.
- The spec says only that the grid is small. Here it's a square of 5 to 10 cells a side: a smaller one has no room for long strings, and a larger one leaves little room to draw on an A5 page.

## Rules that must always hold
1. Each string runs from its own kite to its own flyer, through cells that share a side.
2. Every cell belongs to exactly one string, so no strings cross and no cell is left empty.
3. There's only one way to join the pairs, even for someone who leaves cells empty.
4. No kite starts in a cell that shares a side with its own flyer's.
5. The sheet shows the puzzle that was checked, and its answer key solves that puzzle.
6. The grade follows from the detours that the answer needs, and more detours never earn an easier grade.
7. A grade, a size and a seed give the same puzzle in every build, since its answer may be printed weeks later.

## Other rules
- A kite is never in a lower row than its flyer.
- Every string covers at least four cells.
- The pairs are lettered A to H and then J, since an I is easily taken for a string.
- A size with no grade is calm at 5 and 6, breezy at 7, gusty at 8, and stormy at 9 and 10.
- A grade in a size that it doesn't come in is refused as a wrong option.
- Any 64-bit integer is a seed, and a random one is below 1,000,000.
