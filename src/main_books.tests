// Runs the command to make a book, and checks its contents and its pages.
import server/scenarios { CommandResult, run_command }
import ./book { Book }
import ./book_list
import ./book_pages
import ./festival { Name }
import ./main { files_in, with_tool }

fn page_name(number: Int) -> Text { "page-{number.zero_pad(3)}.svg" }

// Returns the files that a book is saved as, by their names.
fn files_of(made: Book, name: Name?) -> Map<Text, Text> {
  Map.of(book_pages.draw(made, name), page => (page_name(page.number), page.svg))
}

// Makes a book, and expects just these pages to be saved and these contents to be printed.
fn expect_book(arguments: Str, first_page: Int, last_page: Int, contents: Str) {
  pages = List.filled_by(last_page - first_page + 1, index => page_name(first_page + index))
  with_tool(() => {
    expect run_command("{arguments} --out book") == CommandResult { stdout: "{contents}\n" }
    expect files_in("book").keys() == pages
  })
}

test "the saved pages are the book's, with the festival's name" with scenarios {
  expected = files_of(Book(book_list.parse("2xcalm:5"), 3, 7), Name.read("Kite Day"))
  with_tool(() => {
    expect run_command("--book 2xcalm:5 -s 3 --first-page 7 --title 'Kite Day' -o book").exit_code
      == 0
    expect files_in("book") == expected
  })
}

test "with no seed, each run makes a new book" with scenarios {
  with_tool(() => {
    runs = List.filled_by(3, index => run_command("--book calm:5 -o book{index}"))
    expect runs.all(done => done.exit_code == 0) and Set.of(runs.map(done => done.stdout)).size > 1
  })
}

test "a book has each grade in its usual size, from seeds in a row" with scenarios {
  set_time_limit(120s)
  expect_book(
    "--book calm,breezy,gusty,stormy --seed 2027 --title 'Wind & Wings <Île de Ré>'",
    first_page: 1,
    last_page: 5,
    contents: """
      1. calm, size 6, seed 2027, detours 4, page 1, answer on page 5
      2. breezy, size 7, seed 2028, detours 7, page 2, answer on page 5
      3. gusty, size 8, seed 2029, detours 13, page 3, answer on page 5
      4. stormy, size 9, seed 2030, detours 17, page 4, answer on page 5
      """,
  )
}

test "a book goes by detours and then size, and has six answers to a page" with scenarios {
  set_time_limit(120s)
  expect_book(
    "--book gusty:7,2xbreezy:8,2xbreezy:6,2xcalm --seed 50 --first-page 12",
    first_page: 12,
    last_page: 20,
    contents: """
      1. calm, size 6, seed 55, detours 4, page 12, answer on page 19
      2. calm, size 6, seed 56, detours 4, page 13, answer on page 19
      3. breezy, size 6, seed 53, detours 5, page 14, answer on page 19
      4. breezy, size 8, seed 52, detours 5, page 15, answer on page 19
      5. breezy, size 6, seed 54, detours 6, page 16, answer on page 19
      6. breezy, size 8, seed 51, detours 9, page 17, answer on page 19
      7. gusty, size 7, seed 50, detours 11, page 18, answer on page 20
      """,
  )
}

test "a book skips the seeds whose puzzles are repeats" with scenarios {
  expect_book("--book 4xcalm:5,breezy --seed 4766", first_page: 1, last_page: 6, contents: """
    1. calm, size 5, seed 4766, detours 3, page 1, answer on page 6
    2. calm, size 5, seed 4767, detours 3, page 2, answer on page 6
    3. calm, size 5, seed 4769, detours 3, page 3, answer on page 6
    4. calm, size 5, seed 4771, detours 3, page 4, answer on page 6
    5. breezy, size 7, seed 4772, detours 6, page 5, answer on page 6
    """)
}

test "a book's seeds go on from the largest to 0, and its pages go on past 900" with scenarios {
  expect_book(
    "--book 3xcalm --seed 9223372036854775806 --first-page 900",
    first_page: 900,
    last_page: 903,
    contents: """
      1. calm, size 6, seed 9223372036854775806, detours 4, page 900, answer on page 903
      2. calm, size 6, seed 9223372036854775807, detours 4, page 901, answer on page 903
      3. calm, size 6, seed 0, detours 4, page 902, answer on page 903
      """,
  )
}

test "a name that reads from the right leaves the contents as they are" with scenarios {
  set_time_limit(120s)
  expect_book(
    "--book calm,gusty --seed 2027 --first-page 7 --title 'מועדון KITE של חיפה'",
    first_page: 7,
    last_page: 9,
    contents: """
      1. calm, size 6, seed 2027, detours 4, page 7, answer on page 9
      2. gusty, size 8, seed 2028, detours 12, page 8, answer on page 9
      """,
  )
}

test "a favorite has its own seed, in its own size or the usual one" with scenarios {
  set_time_limit(120s)
  expect_book(
    "--book 2xcalm,gusty:9@412,stormy@7 --seed 2027",
    first_page: 1,
    last_page: 5,
    contents: """
      1. calm, size 6, seed 2027, detours 4, page 1, answer on page 5
      2. calm, size 6, seed 2028, detours 4, page 2, answer on page 5
      3. gusty, size 9, seed 412, detours 12, page 3, answer on page 5
      4. stormy, size 9, seed 7, detours 19, page 4, answer on page 5
      """,
  )
}

test "favorites use up none of the others' seeds, and are numbered among them" with scenarios {
  set_time_limit(120s)
  expect_book(
    "--book calm,calm@900,breezy@31,2xcalm,breezy:6,gusty@0 --seed 55 --first-page 12 --title 'Wind & Wings'",
    first_page: 12,
    last_page: 20,
    contents: """
      1. calm, size 6, seed 900, detours 3, page 12, answer on page 19
      2. calm, size 6, seed 57, detours 3, page 13, answer on page 19
      3. calm, size 6, seed 55, detours 4, page 14, answer on page 19
      4. calm, size 6, seed 56, detours 4, page 15, answer on page 19
      5. breezy, size 6, seed 58, detours 6, page 16, answer on page 19
      6. breezy, size 7, seed 31, detours 9, page 17, answer on page 19
      7. gusty, size 8, seed 0, detours 10, page 18, answer on page 20
      """,
  )
}

test "skipping a favorite's puzzle moves the later seeds up too" with scenarios {
  expect_book("--book calm,calm@5,breezy --seed 5", first_page: 1, last_page: 4, contents: """
    1. calm, size 6, seed 6, detours 4, page 1, answer on page 4
    2. calm, size 6, seed 5, detours 4, page 2, answer on page 4
    3. breezy, size 7, seed 7, detours 9, page 3, answer on page 4
    """)
}

test "a favorite's seed drops its leading zeros, and -0 is 0" with scenarios {
  expect_book(
    "--book 11xcalm:5,calm:5@04770,calm@-0 --seed 4764 --first-page 95",
    first_page: 95,
    last_page: 110,
    contents: """
      1. calm, size 5, seed 4764, detours 2, page 95, answer on page 108
      2. calm, size 5, seed 4765, detours 2, page 96, answer on page 108
      3. calm, size 5, seed 4772, detours 2, page 97, answer on page 108
      4. calm, size 5, seed 4775, detours 2, page 98, answer on page 108
      5. calm, size 5, seed 4777, detours 2, page 99, answer on page 108
      6. calm, size 5, seed 4767, detours 3, page 100, answer on page 108
      7. calm, size 5, seed 4769, detours 3, page 101, answer on page 109
      8. calm, size 5, seed 4771, detours 3, page 102, answer on page 109
      9. calm, size 5, seed 4773, detours 3, page 103, answer on page 109
      10. calm, size 5, seed 4774, detours 3, page 104, answer on page 109
      11. calm, size 5, seed 4776, detours 3, page 105, answer on page 109
      12. calm, size 5, seed 4770, detours 3, page 106, answer on page 109
      13. calm, size 6, seed 0, detours 4, page 107, answer on page 110
      """,
  )
}

test "a tie between favorites and others goes by the list, and not by their seeds" with scenarios {
  expect_book(
    "--book calm:5@4771,calm:5,calm:5@4766 --seed 4769",
    first_page: 1,
    last_page: 4,
    contents: """
      1. calm, size 5, seed 4771, detours 3, page 1, answer on page 4
      2. calm, size 5, seed 4769, detours 3, page 2, answer on page 4
      3. calm, size 5, seed 4766, detours 3, page 3, answer on page 4
      """,
  )
}

test "any 64-bit integer is a favorite's seed" with scenarios {
  set_time_limit(120s)
  expect_book(
    "--book gusty@-9223372036854775808,calm:5@9223372036854775807,breezy@-3 --seed 99",
    first_page: 1,
    last_page: 4,
    contents: """
      1. calm, size 5, seed 9223372036854775807, detours 3, page 1, answer on page 4
      2. breezy, size 7, seed -3, detours 6, page 2, answer on page 4
      3. gusty, size 8, seed -9223372036854775808, detours 11, page 3, answer on page 4
      """,
  )
}

test "a list can have nothing but favorites, and then needs no --seed" with scenarios {
  expect_book("--book calm@1,breezy@2", first_page: 1, last_page: 3, contents: """
    1. calm, size 6, seed 1, detours 3, page 1, answer on page 3
    2. breezy, size 7, seed 2, detours 8, page 2, answer on page 3
    """)
}

test "a book of favorites is the same with any --seed, or none" with scenarios {
  expected = files_of(Book(book_list.parse("calm:5@3,calm:5@4"), 0, 1), none)
  seed_option = each("", "--seed 3", "--seed 99")
  with_tool(() => {
    expect run_command("--book calm:5@3,calm:5@4 -o book {seed_option}").exit_code == 0
    expect files_in("book") == expected
  })
}
