# Reviews

## 2027-01-07, at 957886c

There are two small bugs, and none was found in the puzzles, their answers or a book's choice of them.

### What was tried
- 3,600 sheets, 300 in each grade and size, with the smallest and largest seeds. All kept the rules and showed the right grade, and the slowest took 0.6 s. A separate search, which allows empty cells, found just one routing for each of the 900 of sizes 5 and 6.
- 200 random lists with favorites and many repeats, compared with a separate model built on single sheets. The contents, the pages, the answers and the 7 refusals all matched. 15 books without `@` were byte for byte those of 9e866ad. `24xstormy:10` took under 3 s.
- About 50 odd lists and options, and about 40 odd names, with the pages viewed in Chromium.
- Saving through links, to pipes and odd paths, into folders that hold something, past a file size limit, with standard output closed or full, eight runs at once, and runs stopped by a signal.

### Bugs
**1. A Hebrew or Arabic name that has a Latin word in it is shown with its words out of order.**
- Input: `tmp/main -n 5 -s 1 --title 'مهرجان DXB للطائرات الورقية'` ("DXB Kite Festival"), or `--title 'מועדון KITE של חיפה'` ("Haifa's KITE club").
- Right answer: read from the right, the words come in the order 1, 2, 3, 4. The ticket that added `--title` (TICKET.md at 6d2f16a) says that the name "appears as typed".
- What it did: it exits with 0, and in Chromium the words read 3, 4, 2, 1 from the right. Likewise, `--title 'פסטיבל העפיפונים!'` has its `!` before the first word. The SVG holds the right characters, so this only shows when the page is viewed. A name of Arabic words and a year was shown correctly.

**2. A book can't be saved in an empty folder whose path ends in `/.`.**
- Input: `mkdir book; tmp/main --book calm -s 1 --out book/.`
- Right answer: the two pages in `book`, and exit 0, as with `--out book`, `--out book/./` or `--out .` from inside it. README.md only refuses a folder that holds something.
- What it did: it saves nothing, and exits with 1 and `kites: "(an invalid path, such as one with a name that's empty, . or .., or contains a slash)": the path or the operation is invalid`. Nothing is lost.

### For the owner to decide
- **Ctrl-C while a book is being saved leaves part of it.** README.md says so of a killed run. In 3 of 8 runs stopped by SIGINT or SIGTERM, one of the files was hidden, such as `.page-004.svg.9515c57b9738dea7.saving~`. After `rm book/*` the folder looks empty, but the next run says that it "must be empty", and doesn't name the file.
- **A favorite can change puzzles that don't repeat it.** This is the second open question in NOTES.md. With `--seed 5`, the breezy puzzle has seed 6 in `calm,breezy` and in `calm,calm@900,breezy`, but seed 7 in `calm,calm@5,breezy`. The ticket says that a favorite doesn't "change where they go on from". The first calm puzzle has to change, or the list has to be refused, but the later ones change too, with no warning.
- **A second `--book` replaces the first, with no warning.** `--book calm@1 --book breezy@2 --out book` exits with 0, and the book lacks the first favorite.
