# Untangle the Kite Strings

Makes connect-the-pairs puzzles for a kite festival's program. Each kite has to reach its flyer along a string that crosses no other, and the strings fill the grid. The result is an A5 page of SVG, with the puzzle, a legend, a grade and an answer key. Pairs share a letter as well as a color, so it also works in black and white.

## Running it

    stet build
    tmp/main -o puzzle.svg
    tmp/main --grade stormy --size 10 --seed 1 --answer hidden -o page.svg
    tmp/main --grade stormy --size 10 --seed 1 --answer full -o answer.svg

| Option | What it sets | If it's left out |
|-|-|-|
| `-g`, `--grade` | `calm`, `breezy`, `gusty` or `stormy` | the grade that suits the size, or `breezy` |
| `-n`, `--size` | the squares along each side, from 5 to 10. There's one pair fewer than that | the grade's usual size |
| `-s`, `--seed` | which puzzle to make. The same grade, size and seed, which are all on the sheet, give the same puzzle | a random seed |
| `-a`, `--answer` | where the answer goes: small and upside down in the `corner`, on the `full` grid, or `hidden` | `corner` |
| `-o`, `--out` | the file to save, which replaces any that's there | the SVG is printed |

It exits with 2 for a wrong option, and with 1 if it can't write the sheet. If it prints to a pipe whose reader has gone, it ends quietly with 141.

A detour is a step that takes a string farther from its flyer. The grade comes from the detours of all the strings together:

| Grade | Detours | Sizes | Usual size |
|-|-|-|-|
| calm | 0 to 4 | 5 to 7 | 6 |
| breezy | 5 to 9 | 6 to 8 | 7 |
| gusty | 10 to 15 | 7 to 10 | 8 |
| stormy | 16 or more | 9 and 10 | 9 |

## How it works

1. src/weave.stet covers the grid with short paths, and joins and reroutes them into a few long strings.
2. src/puzzle.stet checks the rules, and asks src/sweep.stet how many routings the strings' ends have. The sweep crosses the grid a cell at a time, tracking which loose ends belong together.
3. src/maker.stet repeats that until there's just one routing and the grade is right, which usually takes under a second.
4. src/sheet.stet draws the page.

## What's proved, checked and tested

**Proved of every puzzle: its answer is the only way to join the pairs,** even for someone who leaves cells empty. The sweep runs on each candidate, and only a count of 1 is accepted. It's proved to count at least 2 whenever there's a second routing. src/routing.stet says what a routing is, and the proof is in src/proofs/:

| File | What it shows |
|-|-|
| model.stet, tally.stet | The sweep gives the count of a plain model, which tries every choice at every cell |
| brackets.stet | Matching brackets finds the real other end of each piece of string |
| crossings.stet | The model never refuses the next cell of a real routing |
| links.stet | Two routings that cross the same sides of cells are the same |
| runs.stet | So the model counts each routing, and tells any two apart |

**Checked on every run,** with a proof that no puzzle can be made without passing:
- Each string stays on the grid and goes from its own kite to its own flyer without a jump.
- Every cell belongs to exactly one string.
- No kite starts in its flyer's cell, or in one that shares a side with it. They may touch at a corner.
- Every string covers at least four cells, and there's one pair fewer than the size.
- The puzzle has the size and the grade that the maker was asked for. Passing the options on to it is only tested.

**Also proved:**
- No kite is in a lower row than its flyer.
- The pairs that the drawing is given are the ends of the answer's strings, in the same order.
- A puzzle's detours account for its strings' lengths exactly: they take two steps more than the direct way for each.
- The grade follows from those detours as the table above says, so more detours never get an easier one.
- Joining and rerouting never lose a cell or use one twice.

The proofs stop at the puzzle, before it's drawn. They cover the runs that make one, and don't rule out a panic or a search that never ends.

**Only tested:**
- The sweep's exact count. One that was too high would only throw good puzzles away. It's compared with backtracking up to 6 by 6, and up to 10 by 10 with a second counter for several pairs and the published counts for one.
- The search finishes without a panic, in every grade and size, and on generated seeds in each grade's usual size.
- A grade, a size and a seed give the same puzzle as in earlier builds. test/known_seeds.sh holds twenty seeds of every grade and size to their puzzles.
- The sheet shows the checked puzzle, its answer and its grade. test/solve_sheets.py reads them back from the SVG in every grade and size, and confirms with a solver of its own that there's no other routing.
- What a reader sees. test/look_at_sheets.py checks the grid's lines, the kites and flyers, the strings' colors, the legend and where each part lands on the page, in every size and place for the answer. It doesn't measure text. The artwork is compared with src/golden/stormy.svg, which was checked by eye.
- The options, the exit codes and saving. A kill, a power loss or a failing disk leaves the old file or the whole sheet.
