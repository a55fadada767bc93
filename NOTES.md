# Notes

## Open questions
- The spec asks for "a key". That could be a legend of who flies which kite, or the answer, so the sheet has both.
- The spec doesn't say what a detour is. Here it's a step that takes a string farther from its flyer, counted in rows plus columns.

## Rules that must always hold
1. Each string runs from its own kite to its own flyer, through cells that share a side.
2. Every cell belongs to exactly one string, so no strings cross and no cell is left empty.
3. There's only one way to join the pairs, even for someone who leaves cells empty.
4. No kite starts next to its own flyer.
5. The sheet shows the puzzle that was checked, and its answer key solves that puzzle.
6. The grade follows from the detours that the answer needs, and more detours never earn an easier grade.
