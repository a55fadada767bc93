# Untangle the Kite Strings

Makes connect-the-pairs puzzles for a kite festival's program. Each kite has to reach its flyer along a string that crosses no other, and the strings fill the grid. The result is an A5 page of SVG, with the puzzle, a legend, a grade and an answer key. Pairs share a letter as well as a color, so it also works in black and white. It can also make a program's whole puzzle section, as a book with the answers at the back.

## Running it

    stet build
    tmp/main -o puzzle.svg
    tmp/main --grade stormy --size 10 --seed 1 --answer hidden -o page.svg
    tmp/main --grade stormy --size 10 --seed 1 --answer full -o answer.svg
    tmp/main --book 3xcalm:5,breezy,2xstormy --title 'Wind & Wings' --out book
    tmp/main --book 2xcalm,gusty:9@412,stormy@7 --out favorites

| Option | What it sets | If it's left out |
|-|-|-|
| `-g`, `--grade` | `calm`, `breezy`, `gusty` or `stormy` | the grade that suits the size, or `breezy` |
| `-n`, `--size` | the squares along each side, from 5 to 10. There's one pair fewer than that | the grade's usual size |
| `-s`, `--seed` | which puzzle to make. The same grade, size and seed, which are all on the sheet, give the same puzzle | a random seed |
| `-a`, `--answer` | where the answer goes: small and upside down in the `corner`, on the `full` grid, or `hidden` | `corner` |
| `--title` | the festival's name, at the head of every page. It has 1 to 40 characters (code points), not all spaces, and no control characters or others that SVG can't hold | no name |
| `--book` | the puzzles of a [book](#making-a-book) | a single sheet |
| `--first-page` | the number of a book's first page, from 1 to 900 | 1 |
| `-o`, `--out` | the file to save, which replaces any that's there, or a book's folder | a single sheet is printed |

A name is centered, and reads in the direction of its first letter, so from the right if that's Hebrew or Arabic. Digits and punctuation aren't letters, and a name with no letter reads from the left.

It exits with 2 for a wrong option, which includes any that's given twice, and with 1 if it can't write the sheet or the book. If it prints to a pipe whose reader has gone, it ends quietly with 141.

A detour is a step that takes a string farther from its flyer. The grade comes from the detours of all the strings together:

| Grade | Detours | Sizes | Usual size |
|-|-|-|-|
| calm | 0 to 4 | 5 to 7 | 6 |
| breezy | 5 to 9 | 6 to 8 | 7 |
| gusty | 10 to 15 | 7 to 10 | 8 |
| stormy | 16 or more | 9 and 10 | 9 |

## Making a book

`--book LIST --out FOLDER` makes 1 to 24 puzzles. LIST has entries between commas, without spaces. An entry is a grade, with an optional count before it and an optional size after it, so `3xcalm:5,breezy` is three calm puzzles of size 5 and a breezy one in its usual size. `--book` can't go with `--grade`, `--size` or `--answer`.

- **Favorites.** An entry with no count can end with `@` and a seed of its own, as in `2xcalm,gusty:9@412,stormy@7`. It's the one puzzle that its grade, size and seed make as a single sheet, and it counts toward the 24. The seed is digits, with a minus if it's negative, in the same range as `--seed`. Two favorites that repeat each other are refused as a wrong option. If every entry is a favorite, `--seed` does nothing.
- **Choosing.** The other puzzles are chosen in the list's order. The first has `--seed` or a random seed, and each later one has the next seed up, with 0 after the largest. A favorite doesn't use up one of their seeds. A seed is skipped if its puzzle repeats one that's been chosen, or a favorite anywhere in the list: that is, if turning or mirroring the grid, or neither, puts its pairs on the same squares, whatever their letters and whichever end is the kite.
- **Numbering.** They're numbered from 1, fewest detours first. Ties go to the smaller size, and then to the one that's earlier in the list.
- **Pages.** Each puzzle has an A5 page that says where its answer is. The answers follow, six to a page. A page is saved under its number, as `page-007.svg`.
- **The folder** is made if it's missing. If it holds anything, the command leaves it untouched, says what it holds (the first thing by name, hidden or not) and exits with 1. If saving fails, it removes the pages that it saved, prints no contents and exits with 1. A run that's killed while it saves can leave some files, which have to be removed before the folder is used again. They may be hidden, like `.page-004.svg.9515c57b9738dea7.saving~`, which `rm book/*` misses.
- **A run keeps to the folder that it found empty.** FOLDER can be a link. If the folder is renamed during the save, or a link to it changes, the run still finishes there. If it's removed, saving fails.

Once all the pages are saved, it prints the contents, with a line for each puzzle:

    1. calm, size 6, seed 2027, detours 4, page 1, answer on page 5

## How it works

1. src/weave.stet covers the grid with short paths, and joins and reroutes them into a few long strings.
2. src/puzzle.stet checks the rules, and asks src/sweep.stet how many routings the strings' ends have. The sweep crosses the grid a cell at a time, tracking which loose ends belong together.
3. src/maker.stet repeats that until there's just one routing and the grade is right, which usually takes under a second.
4. src/sheet.stet draws the page, and src/festival.stet fits the festival's name on it.

For a book, src/book_list.stet reads the list, src/choice.stet chooses puzzles that src/symmetry.stet doesn't find to be repeats, src/book.stet numbers them and their pages, and src/book_folder.stet saves what src/book_pages.stet draws.

## What's proved, checked and tested

**Proved of every puzzle: its answer is the only way to join the pairs,** even for someone who leaves cells empty. The sweep runs on each candidate, and only a count of 1 is accepted. It's proved to count at least 2 whenever there's a second routing. src/routing.stet says what a routing is, and the proof is in src/proofs/:

| File | What it shows |
|-|-|
| model.stet, tally.stet | The sweep gives the count of a plain model, which tries every choice at every cell |
| brackets.stet | Matching brackets finds the real other end of each piece of string |
| crossings.stet | The model never refuses the next cell of a real routing |
| links.stet | Two routings that cross the same sides of cells are the same |
| runs.stet | So the model counts each routing, and tells any two apart |

**Checked on every run,** with a proof that no puzzle can be made without passing:
- Each string stays on the grid and goes from its own kite to its own flyer without a jump.
- Every cell belongs to exactly one string.
- No kite starts in its flyer's cell, or in one that shares a side with it. They may touch at a corner.
- Every string covers at least four cells, and there's one pair fewer than the size.
- The puzzle has the size and the grade that were asked for.

**Also proved:**
- No kite is in a lower row than its flyer.
- The pairs that the drawing is given are the ends of the answer's strings, in the same order.
- The detours are counted exactly: each one makes its string two steps longer than the direct way.
- The grade follows from those detours as the table above says, so more detours never get an easier one.
- Joining and rerouting the strings never loses a cell or uses one twice.

**Proved of every book:**
- No puzzle is in it twice, even turned or mirrored.
- It has one puzzle of the right grade and size for each that's asked for.
- Each puzzle is the one that its grade, size and seed make alone.
- Each favorite is in it, with its own seed. Choosing the puzzles only fails if two favorites repeat each other.
- The puzzles are numbered from 1, by fewest detours and then by size.
- The page that a puzzle points to has its answer under its number, and no other answer has that number.
- The answers go six to a page, in order, and no page number is skipped or used twice.
- Its folder is opened once, and no page is saved or removed anywhere else, or unless that folder was found empty.
- The contents are printed only after every page has been saved there. That none of them has gone missing by then is checked on every run.

These proofs are about the puzzles and the book that the program works out. They don't cover reading the options or a book's list, or what's then drawn on the pages and printed in the contents. Nor do they rule out a panic or a search that never ends.

**Only tested:**
- The sweep's exact count. One that was too high would only throw good puzzles away. It's compared with backtracking up to 6 by 6, and up to 10 by 10 with a second counter for several pairs and the published counts for one.
- The search finishes without a panic, in every grade and size, and on generated seeds in each grade's usual size.
- A grade, a size and a seed give the same puzzle as in earlier builds. test/known_seeds.sh holds twenty seeds of every grade and size to their puzzles.
- The sheet shows the checked puzzle, its answer and its grade. test/solve_sheets.py reads them back from the SVG in every grade and size, and confirms with a solver of its own that there's no other routing.
- What a reader sees. test/look_at_sheets.py checks the grid's lines, the kites and flyers, the strings' colors, the legend and where each part lands on the page, in every size and place for the answer. The artwork is compared with src/golden/stormy.svg, which was checked by eye.
- Reading the options and a book's list, with its favorites' seeds, and passing them on.
- The exit codes, and saving a sheet. A kill, a power loss or a failing disk leaves the old file or the whole sheet.
- A list without `@` gives the same book as it did before there were favorites, unless its name reads from the right. test/known_books.sh holds four books to their bytes.
- Which seeds a book's other puzzles take, how its last ties are broken, and what its pages and contents show. test/read_books.py reads books back, up to the largest, and compares them with a plain model that makes each puzzle in a run of its own.
- Which names are accepted, and that text fits. test/measure_text.py has Chromium, if it's installed, measure sheets and books with wide and tall names, in the page's font and in DejaVu Sans. A name's size is worked out from an estimate of its width, so a far wider font could overrun the page, and so can a long run of ㊗ or ㊙.
- Which way a name reads. Each of Unicode's letters, digits, marks and signs is tried as a name's first character, and test/read_names.py has Chromium say where the words land.
- Saving a book. A write that fails is reported and leaves no pages, and two runs at once never mix their books. A run keeps to its folder when that's renamed, replaced or removed before any one of its file operations, on a simulated disk. test/move_folders.py does the same to the built program, partway through a save.
