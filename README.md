# Untangle the Kite Strings

Makes connect-the-pairs puzzles for a kite festival's program. Each kite has to reach its flyer along a string that crosses no other, and the strings fill the grid. The result is an A5 page of SVG, with the puzzle, a legend, a grade and an answer key. Pairs share a letter as well as a color, so it also works in black and white.

## Running it

    stet build
    tmp/main -o puzzle.svg
    tmp/main --grade stormy --size 10 --seed 1 --answer hidden -o page.svg
    tmp/main --grade stormy --size 10 --seed 1 --answer full -o answer.svg

| Option | What it sets | If it's left out |
|-|-|-|
| `-g`, `--grade` | `calm`, `breezy`, `gusty` or `stormy` | the grade that suits the size, or `breezy` |
| `-n`, `--size` | the squares along each side, from 5 to 10. There's one pair fewer than that | the grade's usual size |
| `-s`, `--seed` | which puzzle to make. The same grade, size and seed, which are all on the sheet, give the same puzzle | a random seed |
| `-a`, `--answer` | where the answer goes: small and upside down in the `corner`, on the `full` grid, or `hidden` | `corner` |
| `-o`, `--out` | the file to save, which replaces any that's there | the SVG is printed |

It exits with 2 for a wrong option, and with 1 if it can't write the sheet.

A detour is a step that takes a string farther from its flyer. The grade comes from the detours of all the strings together:

| Grade | Detours | Sizes | Usual size |
|-|-|-|-|
| calm | 0 to 4 | 5 to 7 | 6 |
| breezy | 5 to 9 | 6 to 8 | 7 |
| gusty | 10 to 15 | 7 to 10 | 8 |
| stormy | 16 or more | 9 and 10 | 9 |

## How it works

1. src/weave.stet covers the grid with short paths, and joins and reroutes them into a few long strings.
2. src/puzzle.stet checks the rules, and asks src/sweep.stet how many routings the strings' ends have. The sweep crosses the grid a cell at a time, tracking which loose ends belong together.
3. src/maker.stet repeats that until there's just one routing and the grade is right, which usually takes under a second.
4. src/sheet.stet draws the page.

## What's proved, checked and tested

**Checked on every run,** with a proof that no puzzle can be made without passing:
- Each string stays on the grid and goes from its own kite to its own flyer without a jump.
- Every cell belongs to exactly one string.
- No kite starts on or next to its flyer.
- The sweep counts exactly one routing. That its count is right is only tested.
- The puzzle has the size and the grade that were asked for.

**Proved:**
- Joining and rerouting never lose a cell or use one twice.
- A string's detours account for its length exactly: it takes two steps more than the direct way for each.
- A number of detours gets the hardest grade that it reaches, so more detours never get an easier one.

**Only tested:**
- The sweep counts every routing, including those that leave cells empty. It's compared with backtracking on grids up to 6 by 6, and with the published counts of corner-to-corner paths up to 10 by 10.
- The search finishes, in every grade and size.
- The sheet shows the checked puzzle, its answer and its grade. test/solve_sheets.py reads them back from the SVG in every grade and size, and confirms with a solver of its own that there's no other routing.
- The options, the exit codes and saving.
