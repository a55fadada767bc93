# Untangle the Kite Strings

This command makes connect-the-pairs puzzles for a kite festival's program. In a puzzle, each kite has to reach its flyer along a string that crosses no other, and the strings fill the grid. There's only one way to do it.

You can make a single sheet, or a book of up to 24 puzzles with the answers at the back. Each page is an SVG file of A5 size. A kite and its flyer share a letter as well as a color, so the pages also work in black and white.

## Making a sheet

Build the program, and then ask it for a puzzle:

    stet build
    tmp/main --grade calm --size 6 --seed 2027 --out puzzle.svg

That prints nothing, and saves puzzle.svg, which you can open in a browser. The sheet has the puzzle, a legend of who flies which kite, the grade, and a small answer key that's upside down in the corner. At its foot it says "6 × 6, seed 2027".

The same grade, size and seed always make the same puzzle, and all three are on the sheet. So you can print a puzzle today, and its answer weeks later:

    tmp/main --grade stormy --size 10 --seed 1 --answer hidden --out page.svg
    tmp/main --grade stormy --size 10 --seed 1 --answer full --out answer.svg

Leave out `--seed` to get a new puzzle each time.

A puzzle's grade comes from its detours. A detour is a step that takes a string farther from its flyer, and those of all the strings are added up.

| Grade | Detours | Sizes | Usual size |
|-|-|-|-|
| calm | 0 to 4 | 5 to 7 | 6 |
| breezy | 5 to 9 | 6 to 8 | 7 |
| gusty | 10 to 15 | 7 to 10 | 8 |
| stormy | 16 or more | 9 and 10 | 9 |

## Making a book

Give `--book` a list of the puzzles that you want, and `--out` a folder that's new or empty:

    tmp/main --book calm,breezy,gusty,stormy --seed 2027 --title 'Wind & Wings' --out book

That saves five pages, from book/page-001.svg to book/page-005.svg, and then prints the contents:

    1. calm, size 6, seed 2027, detours 4, page 1, answer on page 5
    2. breezy, size 7, seed 2028, detours 7, page 2, answer on page 5
    3. gusty, size 8, seed 2029, detours 13, page 3, answer on page 5
    4. stormy, size 9, seed 2030, detours 17, page 4, answer on page 5

The list has entries between commas, without spaces, and asks for 1 to 24 puzzles in all. An entry is a grade, with an optional count before it and an optional size after it. So `3xcalm:5,breezy` asks for three calm puzzles of size 5, and a breezy one in its usual size.

The puzzles are numbered from 1, with the fewest detours first. A tie goes to the smaller size, and then to the puzzle that's earlier in the list. Each puzzle has its own page, which says where its answer is. The answers follow, six to a page, and every page is saved under its number.

### Adding a favorite

To put a puzzle that you already like in a book, end its entry with `@` and its seed:

    tmp/main --book 2xcalm,gusty:9@412,stormy@7 --seed 2027 --out favorites

The book then has the puzzle that this grade, size and seed make as a single sheet:

    1. calm, size 6, seed 2027, detours 4, page 1, answer on page 5
    2. calm, size 6, seed 2028, detours 4, page 2, answer on page 5
    3. gusty, size 9, seed 412, detours 12, page 3, answer on page 5
    4. stormy, size 9, seed 7, detours 19, page 4, answer on page 5

A favorite is one puzzle, so its entry can't have a count, and it counts toward the 24. Its seed is written in digits, with a minus if it's negative, and has the same range as `--seed`. If every entry is a favorite, `--seed` does nothing.

### How the other puzzles are chosen

The other puzzles are chosen in the list's order. The first has `--seed` or a random seed, and each later one has the next seed up, with 0 after the largest. A favorite doesn't use up one of their seeds.

A book never has a puzzle twice. One puzzle repeats another if its pairs are on the same squares, either as it stands or once the grid is turned or mirrored, whatever their letters and whichever end is the kite. A seed is skipped if its puzzle repeats one that's been chosen, or a favorite anywhere in the list. Two favorites that repeat each other are refused as a wrong option.

## Options

| Option | What it sets | If it's left out |
|-|-|-|
| `-g`, `--grade` | The grade is `calm`, `breezy`, `gusty` or `stormy`. | The grade suits the size, or is `breezy` if there's no size either. |
| `-n`, `--size` | The grid has from 5 to 10 squares along each side, and there's one pair fewer than that. | The grade's usual size is used. |
| `-s`, `--seed` | The seed decides which puzzle is made, or where a book's seeds start. | The seed is random. |
| `-a`, `--answer` | The answer is small and upside down in the `corner`, drawn on the `full` grid, or `hidden`. | It's in the corner. |
| `--title` | The festival's name goes at the head of every page. | The pages have no name. |
| `--book` | The list says which puzzles a book has. It needs `--out`, and can't go with `--grade`, `--size` or `--answer`. | A single sheet is made. |
| `--first-page` | A book's pages are numbered from here, which can be from 1 to 900. | They start at 1. |
| `-o`, `--out` | A sheet is saved as this file, and replaces any that's there. A book is saved in this folder. | A sheet is printed on standard output. |

A festival's name has 1 to 40 characters, counted as code points. It can't be all spaces, or have control characters or others that SVG can't hold. It's centered, and reads in the direction of its first letter, so from the right if that's Hebrew or Arabic. Digits and punctuation aren't letters, and a name with no letter reads from the left.

## When something goes wrong

The command exits with 2 for a wrong option, which includes any that's given twice, and with 1 if it can't write the sheet or the book. If it prints to a pipe whose reader has gone, it ends quietly with 141.

A book's folder is made if it's missing. If it holds anything, the command leaves it untouched, says what it holds (the first thing by name, hidden or not) and exits with 1. If saving fails, the command removes the pages that it saved, prints no contents and exits with 1.

A run keeps to the folder that it found empty, which it may reach through a link. If the folder is renamed during the save, or the link changes, the run still finishes there. If the folder is removed, saving fails.

A run that's killed while it saves a book can leave some files, which you have to remove before you use the folder again. They may be hidden, like `.page-004.svg.9515c57b9738dea7.saving~`, which `rm book/*` misses.

## What's proved, checked and tested

A proof covers every puzzle or book that the program can make, while a test only tries some. `stet prove --thorough` checks the proofs, and `stet test --thorough --scripts` runs the tests.

**It's proved that a puzzle's answer is the only way to join its pairs,** even for someone who leaves cells empty. A way to join them is called a routing. The program counts each candidate's routings by a sweep across the grid, and only accepts a count of 1. The sweep is proved to count at least 2 whenever there's a second routing.

**These rules are checked on every run,** with a proof that no puzzle can be made without passing:
- Each string stays on the grid and goes from its own kite to its own flyer without a jump.
- Every cell belongs to exactly one string.
- No kite starts in its flyer's cell, or in one that shares a side with it. They may touch at a corner.
- Every string covers at least four cells, and there's one pair fewer than the size.
- The puzzle has the size and the grade that were asked for.

**These are proved too:**
- No kite is in a lower row than its flyer.
- The pairs that the drawing is given are the ends of the answer's strings, in the same order.
- The detours are counted exactly: each one makes its string two steps longer than the direct way.
- The grade follows from those detours as the table above says, so more detours never get an easier one.
- Joining and rerouting the strings never loses a cell or uses one twice.

**These are proved of every book:**
- No puzzle is in it twice, even turned or mirrored.
- It has one puzzle of the right grade and size for each that's asked for.
- Each puzzle is the one that its grade, size and seed make alone.
- Each favorite is in it, with its own seed. Choosing the puzzles only fails if two favorites repeat each other.
- The puzzles are numbered from 1, by fewest detours and then by size.
- The page that a puzzle points to has its answer under its number, and no other answer has that number.
- The answers go six to a page, in order, and no page number is skipped or used twice.
- Its folder is opened once, and no page is saved or removed anywhere else, or unless that folder was found empty.
- The contents are printed only after every page has been saved there. That none of them has gone missing by then is checked on every run.

These proofs are about the puzzles and the book that the program works out. They don't cover reading the options or a book's list, or what's then drawn on the pages and printed in the contents. Nor do they rule out a panic or a search that never ends.

**These are only tested:**
- The sweep's count is exact. One that was too high would only throw good puzzles away. It's compared with backtracking up to 6 by 6, and up to 10 by 10 with a second counter for several pairs and the published counts for one.
- The search finishes without a panic, in every grade and size, and on generated seeds in each grade's usual size.
- A grade, a size and a seed give the same puzzle in every build. test/known_seeds.sh holds twenty seeds of every grade and size to their puzzles.
- The sheet shows the checked puzzle, its answer and its grade. test/solve_sheets.py reads them back from the SVG in every grade and size, and confirms with a solver of its own that there's no other routing.
- A sheet looks as it should. test/look_at_sheets.py checks the grid's lines, the kites and flyers, the strings' colors, the legend and where each part lands on the page, in every size and place for the answer. The artwork is compared with src/golden/stormy.svg, which was checked by eye.
- The options and a book's list, with its favorites' seeds, are read correctly and passed on.
- The exit codes are as given above. A kill, a power loss or a failing disk during a sheet's save leaves the old file or the whole sheet.
- A book's other puzzles take the right seeds, its last ties go by the list, and its pages and contents show its puzzles. test/read_books.py reads books back, up to the largest, and compares them with a plain model that makes each puzzle in a run of its own. test/known_books.sh holds four books to their bytes.
- Only the names described above are accepted, and the text fits the page. test/measure_text.py has Chromium, if it's installed, measure sheets and books with wide and tall names, in the page's font and in DejaVu Sans. A name's size is worked out from an estimate of its width, so a far wider font could overrun the page, and so can a long run of ㊗ or ㊙.
- A name reads in the direction of its first letter. Each of Unicode's letters, digits, marks and signs is tried as a name's first character, and test/read_names.py has Chromium say where the words land.
- A book's save that fails is reported and leaves no pages, and two runs at once never mix their books. A run keeps to its folder when that's renamed, replaced or removed before any one of its file operations, on a simulated disk. test/move_folders.py does the same to the built program, partway through a save.

## How it works

1. src/weave.stet covers the grid with short paths, and joins and reroutes them into a few long strings.
2. src/puzzle.stet checks the rules, and asks src/sweep.stet how many routings the strings' ends have. The sweep crosses the grid a cell at a time, tracking which loose ends belong together.
3. src/maker.stet repeats that until there's just one routing and the grade is right, which usually takes under a second.
4. src/sheet.stet draws the puzzle's page. src/frame.stet adds what every page has, src/festival.stet fits the festival's name on it, and src/layout.stet says where each part goes.

For a book, src/book_list.stet reads the list, and src/choice.stet chooses puzzles that src/symmetry.stet doesn't find to be repeats. Then src/book.stet numbers them and their pages, src/book_pages.stet draws the pages, and src/book_folder.stet saves them.

src/routing.stet says what a routing is, and src/proofs/ has the proof that the sweep finds a second one:

| File | What it shows |
|-|-|
| model.stet, tally.stet | The sweep gives the count of a plain model, which tries every choice at every cell. |
| brackets.stet | Matching brackets finds the real other end of each piece of string. |
| crossings.stet | The model never refuses the next cell of a real routing. |
| links.stet | Two routings that cross the same sides of cells are the same. |
| runs.stet | So the model counts each routing, and tells any two apart. |

NOTES.md has the rules that a change has to keep.
