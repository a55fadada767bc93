# Reviews

## 2027-01-07, at 957886c

There are two small bugs, and none was found in the puzzles, their answers or a book's choice of them.

### What was tried
- 3,600 sheets, 300 in each grade and size, with the smallest and largest seeds. All kept the rules and showed the right grade, and the slowest took 0.6 s. A separate search, which allows empty cells, found just one routing for each of the 900 of sizes 5 and 6.
- 200 random lists with favorites and many repeats, compared with a separate model built on single sheets. The contents, the pages, the answers and the 7 refusals all matched. 15 books without `@` were byte for byte those of 9e866ad. `24xstormy:10` took under 3 s.
- About 50 odd lists and options, and about 40 odd names, with the pages viewed in Chromium.
- Saving through links, to pipes and odd paths, into folders that hold something, past a file size limit, with standard output closed or full, eight runs at once, and runs stopped by a signal.

### Bugs
**1. A Hebrew or Arabic name that has a Latin word in it is shown with its words out of order.**
- Input: `tmp/main -n 5 -s 1 --title 'مهرجان DXB للطائرات الورقية'` ("DXB Kite Festival"), or `--title 'מועדון KITE של חיפה'` ("Haifa's KITE club").
- Right answer: read from the right, the words come in the order 1, 2, 3, 4. The ticket that added `--title` (TICKET.md at 6d2f16a) says that the name "appears as typed".
- What it did: it exits with 0, and in Chromium the words read 3, 4, 2, 1 from the right. Likewise, `--title 'פסטיבל העפיפונים!'` has its `!` before the first word. The SVG holds the right characters, so this only shows when the page is viewed. A name of Arabic words and a year was shown correctly.

**2. A book can't be saved in an empty folder whose path ends in `/.`.**
- Input: `mkdir book; tmp/main --book calm -s 1 --out book/.`
- Right answer: the two pages in `book`, and exit 0, as with `--out book`, `--out book/./` or `--out .` from inside it. README.md only refuses a folder that holds something.
- What it did: it saves nothing, and exits with 1 and `kites: "(an invalid path, such as one with a name that's empty, . or .., or contains a slash)": the path or the operation is invalid`. Nothing is lost.

### For the owner to decide
- **Ctrl-C while a book is being saved leaves part of it.** README.md says so of a killed run. In 3 of 8 runs stopped by SIGINT or SIGTERM, one of the files was hidden, such as `.page-004.svg.9515c57b9738dea7.saving~`. After `rm book/*` the folder looks empty, but the next run says that it "must be empty", and doesn't name the file.
- **A favorite can change puzzles that don't repeat it.** This is the second open question in NOTES.md. With `--seed 5`, the breezy puzzle has seed 6 in `calm,breezy` and in `calm,calm@900,breezy`, but seed 7 in `calm,calm@5,breezy`. The ticket says that a favorite doesn't "change where they go on from". The first calm puzzle has to change, or the list has to be refused, but the later ones change too, with no warning.
- **A second `--book` replaces the first, with no warning.** `--book calm@1 --book breezy@2 --out book` exits with 0, and the book lacks the first favorite.

## 2027-01-07, second review, at 539f6f9

This one looked where the first didn't. It found two more bugs, both unlikely in ordinary use, and none in the puzzles or their answers. The code hasn't changed, so bugs 1 and 2 still stand.

### What was tried
- 2,700 sheets of sizes 7 to 10, 300 in each grade and size, with half the seeds from the whole 64-bit range. All kept the rules and showed the right detours, and a separate counter, which allows empty cells, found just one routing for each.
- A name of 40 characters for each of 8,386 characters in the installed fonts (Liberation, DejaVu and Noto Color Emoji), parsed back from the SVG and measured in Chromium. All but two fit. Also names that look like markup, and invisible ones. Chinese, Japanese, Korean and Indic names weren't viewed, for lack of fonts.
- A sheet of size 10 and a page of six answers, viewed in gray. The letters can be read.
- Saving a sheet over a hard link, under a name of 255 bytes or one that isn't UTF-8, and to `/dev/stdout` while that's appended to a file.
- A book inside another's folder, and two runs that reach one folder by different names. During a save: removing, renaming or replacing the folder, changing a link to it, and adding a file with a page's name.

### Bugs
**3. If a book's folder is replaced during a save, the run can delete another book's pages, mix two books, or report success with pages missing.** Saving took about 10 ms here, so this needs a slow disk, a suspended run or bad luck.
- Input, in bash, with no `book` or `old` yet:

      tmp/main --book 24xcalm:5 -s 1 -o book & first=$!
      until [ -e book/page-010.svg ]; do :; done; kill -STOP $first
      mv book old; tmp/main --book 24xcalm:5 -s 100 -o book
      kill -CONT $first; wait $first

- Right answer: the second book keeps its 28 pages, and the first run either finishes its own book or fails. NOTES.md's rule 11 says that two books never mix, and README.md says that a run that fails "removes the pages that it saved".
- What it did, in 5 tries of 5: the second run saves 28 pages and exits with 0. The first then **deletes the second book's pages 1 to 10**, leaves its own ten in `old`, and exits with 1, saying only `"book/page-011.svg": it already exists`. The same pages are lost if the folder is removed rather than renamed.
- With no second run, renaming the folder after page 3 and making a new one gave exit 0 and the whole contents, though `book` lacked pages 1 to 3 (3 tries of 4, with no pause).
- When `book` was a link, pointing it during the save at a finished book that starts at page 50 put 24 pages among that book's, with exit 0 (4 tries of 4, with no pause).

**4. A long name made of the emoji ㊗ or ㊙ runs off the page.** No real festival is likely to have one.
- Input: `tmp/main -n 10 -s 1 --title "$(python3 -c 'print("㊗" * 40)')"`
- Right answer: the name is set smaller, as one of any other emoji is. The ticket that added `--title` says that a name "fits the page". README.md only warns of "a far wider font", and every other emoji of this font fits.
- What it did: it exits with 0, and in Chromium with Noto Color Emoji the name is 749 units wide on a page of 740, so both ends are cut off.

### For the owner to decide
- **A name can be invisible.** One that's only a zero-width space (U+200B), a byte order mark (U+FEFF) or a soft hyphen (U+00AD) is accepted, though one of only spaces is refused. NOTES.md only counts Unicode's white space as spaces.
