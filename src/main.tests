// These tests run the real main on a simulated machine.
import file_details
import server/scenarios {
  CommandResult, check_all_or_nothing, check_concurrent, main_host, read_file, run_command,
  start_command, write_file,
}
import sim

fn with_tool(scene: fn()) {
  scenarios.run(main, autostart: false, files: [("old.svg", "old")], scene)
}

// Returns the text of each file in a folder, by its name. A missing folder has none.
fn files_in(folder: Path) -> Map<Text, Text> {
  main_host().run_function(() => {
    names = io.list_names(folder) catch io.Error { reason: :missing, .. } { [] }
    Map.of(names, name => (name, io.read_text("{folder}/{name}")))
  })
}

// Runs a command that has to exit with this code, having printed nothing and written nothing.
// Returns its message.
fn refusal(arguments: Str, exit_code: Int) -> Text {
  before = snapshot()
  done = run_command(arguments)
  expect done.exit_code == exit_code and done.stdout == ""
  expect snapshot() == before
  done.stderr
}

// Returns the path and the details of everything below the working folder, with each file's text.
fn snapshot() -> List<(Text, io.Stat, Text?)> {
  entries = main_host().run_function(() => io.walk(".", _ => true))
  entries.map(entry => {
    (entry.name, entry.stat, if entry.stat.kind is :file { read_file(entry.name) } else { none })
  })
}

test "it prints the puzzle that the seed makes" with scenarios {
  expected = sheet.draw(maker.make(7, :breezy, 3), 3, :corner)
  with_tool(() => {
    expect run_command("--seed 3") == CommandResult { stdout: expected }
  })
}

test "--answer changes the drawing and not the puzzle" with scenarios {
  place = each(sheet.AnswerPlace.all)
  expected = sheet.draw(maker.make(5, :calm, 3), 3, place)
  with_tool(() => {
    expect run_command("-n 5 -s 3 --answer {place}") == CommandResult { stdout: expected }
  })
}

test "--title heads a sheet, which keeps its own title" with scenarios {
  (title, escaped) =
    each(("Wind & Wings <Île de Ré>", "Wind &amp; Wings &lt;Île de Ré&gt;"), ("-Aloft-", "-Aloft-"))

  with_tool(() => {
    page = run_command("-n 5 -s 3 --title '{title}'").stdout
    expect page.contains(">{escaped}</text>") and page.contains(">Untangle the Kite Strings</text>")

    // All that's below the head is as it would be without the name.
    plain = run_command("-n 5 -s 3").stdout
    expect page.cut_text("<g id=\"puzzle\"").1 == plain.cut_text("<g id=\"puzzle\"").1
  })
}

test "it saves what it would print" with scenarios {
  with_tool(() => {
    expect run_command("-n 5 -s 1 -o old.svg") == CommandResult {}
    expect read_file("old.svg") == run_command("-n 5 -s 1").stdout
  })
}

test "a random puzzle can be made again from the seed on its sheet" with scenarios {
  with_tool(() => {
    first = run_command("-g calm").stdout
    seed = (first.cut_text(", seed ").1 else panic("the sheet has no seed")).cut('<').0
    expect seed.to_int() is some(number) and 0 <= number < 1_000_000
    expect run_command("-g calm -s {seed}").stdout == first
  })
}

test "with no seed, each run makes a new puzzle" with scenarios {
  with_tool(() => {
    pages = List.filled_by(10, _ => run_command("-g calm").stdout)
    drawings = pages.map(page => "{page.cut_text(", seed ").0}")

    // Two of the ten can be the same by chance.
    expect Set.of(drawings).size >= 9
  })
}

// Returns the options that would make a sheet again, with the values that a reader finds on it.
fn options_on(page: Str) -> List<(Text, Text)> {
  level = Grade.all.first_where(level => page.contains(">{level.title}<")) else panic("no grade")
  (before, some(after)) = page.cut_text(", seed ") else panic("no seed")
  size = before.words().last() else panic("no size")
  [("--grade", level.name), ("--size", size), ("--seed", after.cut('<').0)]
}

test "any sheet can be made again by doing as --help says" with scenarios {
  set_time_limit(120s)
  level = each(Grade.all)
  with_tool(() => {
    usage = run_command("--help").stdout
    help = usage.lines().first_where(line => line.contains("-s, --seed")) else panic("no --seed")
    for size in level.smallest..=level.largest {
      page = run_command("-g {level} -n {size}").stdout
      named = options_on(page).filter(((option, _)) => help.contains(option))
      again = run_command(named.map(((option, value)) => "{option} {value}").join(" "))
      expect again == CommandResult { stdout: page }
    }
  })
}

test "any 64-bit integer is a seed" with scenarios {
  seed = each(Int.min_value(), -1, 0, Int.max_value())
  expected = sheet.draw(maker.make(5, :calm, seed), seed, :corner)
  expect expected.contains(", seed {seed}<")
  with_tool(() => {
    expect run_command("-n 5 -s {seed}") == CommandResult { stdout: expected }
  })
}

test "a grade is refused in every size that it doesn't come in" with scenarios {
  (level, low, high) = each(("calm", 5, 7), ("breezy", 6, 8), ("gusty", 7, 10), ("stormy", 9, 10))
  with_tool(() => {
    for size in 5..=10 {
      if low <= size <= high { continue }
      message = refusal("-g {level} -n {size}", exit_code: 2)
      expect message.contains("a {level} puzzle needs a --size from {low} to {high}")
    }
  })
}

test "a size chooses a grade, and a grade chooses a size" {
  expect [5, 6, 7, 8, 9, 10].map(size => grade_and_side(none, size).0.name)
    == ["calm", "calm", "breezy", "gusty", "stormy", "stormy"]
  expect Grade.all.map(level => Int(grade_and_side(level, none).1)) == [6, 7, 8, 9]
}

test "a wrong command line is refused, and nothing is saved" with scenarios {
  (arguments, message) = each(
    ("--size 4", "--size"),
    ("--size 11", "--size"),
    ("--seed many", "--seed"),
    ("--grade windy", "--grade"),
    ("--grade stormy --size 5", "a stormy puzzle needs a --size from 9 to 10"),
    ("--seed 1 --title 'The Thirty-First Great Northern Kite Fair'", "1 to 40 characters"),
    ("--title ''", "1 to 40 characters"),
    ("--title '  '", "not all spaces"),
    ("--title 'Kite\tDay'", "no control characters"),
  )

  with_tool(() => {
    expect refusal("{arguments} -o old.svg", exit_code: 2).contains(message)
  })
}

test "any option that's given twice is refused by name, and nothing is written" with scenarios {
  (short, long, value, others) = each(
    ("-g", "--grade", "calm", "-o new"),
    ("-n", "--size", "5", "-o new"),
    ("-s", "--seed", "1", ""),
    ("-a", "--answer", "full", "-o new"),
    ("-o", "--out", "new", "--book calm"),
    ("--title", "--title", "Aloft", "-o new"),
    ("--book", "--book", "calm", "-o new"),
    ("--first-page", "--first-page", "1", "--book calm -o new"),
  )

  forms = ["{short} {value}", "{long} {value}", "{long}={value}"]
  (first, second) = (forms[each(0..3)], forms[each(0..3)])
  with_tool(() => {
    expect refusal("{first} {others} {second}", exit_code: 2)
      == "kites: {long} was given twice (see --help)\n"
  })
}

test "a file that can't be saved is reported" with scenarios {
  with_tool(() => {
    expect refusal("-n 5 -o missing/a.svg", exit_code: 1)
      == "kites: \"missing/a.svg\": no such file or folder\n"
  })
}

test "whatever fails, a saved file is the old one or the whole sheet" with scenarios {
  set_time_limit(120s)
  file = each("old.svg", "new.svg")
  with_tool(() => check_all_or_nothing("-n 5 -s 1 -o {file}"))
}

test "a reader that goes away ends it quietly" with scenarios {
  with_tool(() => {
    process = start_command("-n 5 -s 1")
    process.close_output()
    expect process.wait_for_exit(1m) == 141 and process.stderr() == ""
  })
}

fn page_name(number: Int) -> Text { "page-{number.zero_pad(3)}.svg" }

// Returns the files that a book is saved as, by their names.
fn files_of(made: Book, name: Name?) -> Map<Text, Text> {
  Map.of(sheet.draw_book(made, name), page => (page_name(page.number), page.svg))
}

// Makes a book, and expects just these pages to be saved and these contents to be printed.
fn expect_book(arguments: Str, first_page: Int, last_page: Int, contents: Str) {
  pages = List.filled_by(last_page - first_page + 1, index => page_name(first_page + index))
  with_tool(() => {
    expect run_command("{arguments} --out book") == CommandResult { stdout: "{contents}\n" }
    expect files_in("book").keys() == pages
  })
}

test "a book has each grade in its usual size, from seeds in a row" with scenarios {
  set_time_limit(120s)
  expect_book(
    "--book calm,breezy,gusty,stormy --seed 2027 --title 'Wind & Wings <Île de Ré>'",
    first_page: 1,
    last_page: 5,
    contents: """
      1. calm, size 6, seed 2027, detours 4, page 1, answer on page 5
      2. breezy, size 7, seed 2028, detours 7, page 2, answer on page 5
      3. gusty, size 8, seed 2029, detours 13, page 3, answer on page 5
      4. stormy, size 9, seed 2030, detours 17, page 4, answer on page 5
      """,
  )
}

test "a book goes by detours and then size, and has six answers to a page" with scenarios {
  set_time_limit(120s)
  expect_book(
    "--book gusty:7,2xbreezy:8,2xbreezy:6,2xcalm --seed 50 --first-page 12",
    first_page: 12,
    last_page: 20,
    contents: """
      1. calm, size 6, seed 55, detours 4, page 12, answer on page 19
      2. calm, size 6, seed 56, detours 4, page 13, answer on page 19
      3. breezy, size 6, seed 53, detours 5, page 14, answer on page 19
      4. breezy, size 8, seed 52, detours 5, page 15, answer on page 19
      5. breezy, size 6, seed 54, detours 6, page 16, answer on page 19
      6. breezy, size 8, seed 51, detours 9, page 17, answer on page 19
      7. gusty, size 7, seed 50, detours 11, page 18, answer on page 20
      """,
  )
}

test "a book skips the seeds whose puzzles are repeats" with scenarios {
  expect_book("--book 4xcalm:5,breezy --seed 4766", first_page: 1, last_page: 6, contents: """
    1. calm, size 5, seed 4766, detours 3, page 1, answer on page 6
    2. calm, size 5, seed 4767, detours 3, page 2, answer on page 6
    3. calm, size 5, seed 4769, detours 3, page 3, answer on page 6
    4. calm, size 5, seed 4771, detours 3, page 4, answer on page 6
    5. breezy, size 7, seed 4772, detours 6, page 5, answer on page 6
    """)
}

test "a book's seeds go on from the largest to 0, and its pages go on past 900" with scenarios {
  expect_book(
    "--book 3xcalm --seed 9223372036854775806 --first-page 900",
    first_page: 900,
    last_page: 903,
    contents: """
      1. calm, size 6, seed 9223372036854775806, detours 4, page 900, answer on page 903
      2. calm, size 6, seed 9223372036854775807, detours 4, page 901, answer on page 903
      3. calm, size 6, seed 0, detours 4, page 902, answer on page 903
      """,
  )
}

test "a favorite has its own seed, in its own size or the usual one" with scenarios {
  set_time_limit(120s)
  expect_book(
    "--book 2xcalm,gusty:9@412,stormy@7 --seed 2027",
    first_page: 1,
    last_page: 5,
    contents: """
      1. calm, size 6, seed 2027, detours 4, page 1, answer on page 5
      2. calm, size 6, seed 2028, detours 4, page 2, answer on page 5
      3. gusty, size 9, seed 412, detours 12, page 3, answer on page 5
      4. stormy, size 9, seed 7, detours 19, page 4, answer on page 5
      """,
  )
}

test "a list can have nothing but favorites, and then needs no --seed" with scenarios {
  expect_book("--book calm@1,breezy@2", first_page: 1, last_page: 3, contents: """
    1. calm, size 6, seed 1, detours 3, page 1, answer on page 3
    2. breezy, size 7, seed 2, detours 8, page 2, answer on page 3
    """)
}

test "favorites use up none of the others' seeds, and are numbered among them" with scenarios {
  set_time_limit(120s)
  expect_book(
    "--book calm,calm@900,breezy@31,2xcalm,breezy:6,gusty@0 --seed 55 --first-page 12 --title 'Wind & Wings'",
    first_page: 12,
    last_page: 20,
    contents: """
      1. calm, size 6, seed 900, detours 3, page 12, answer on page 19
      2. calm, size 6, seed 57, detours 3, page 13, answer on page 19
      3. calm, size 6, seed 55, detours 4, page 14, answer on page 19
      4. calm, size 6, seed 56, detours 4, page 15, answer on page 19
      5. breezy, size 6, seed 58, detours 6, page 16, answer on page 19
      6. breezy, size 7, seed 31, detours 9, page 17, answer on page 19
      7. gusty, size 8, seed 0, detours 10, page 18, answer on page 20
      """,
  )
}

test "any 64-bit integer is a favorite's seed" with scenarios {
  set_time_limit(120s)
  expect_book(
    "--book gusty@-9223372036854775808,calm:5@9223372036854775807,breezy@-3 --seed 99",
    first_page: 1,
    last_page: 4,
    contents: """
      1. calm, size 5, seed 9223372036854775807, detours 3, page 1, answer on page 4
      2. breezy, size 7, seed -3, detours 6, page 2, answer on page 4
      3. gusty, size 8, seed -9223372036854775808, detours 11, page 3, answer on page 4
      """,
  )
}

test "a name that reads from the right leaves the contents as they are" with scenarios {
  set_time_limit(120s)
  expect_book(
    "--book calm,gusty --seed 2027 --first-page 7 --title 'מועדון KITE של חיפה'",
    first_page: 7,
    last_page: 9,
    contents: """
      1. calm, size 6, seed 2027, detours 4, page 7, answer on page 9
      2. gusty, size 8, seed 2028, detours 12, page 8, answer on page 9
      """,
  )
}

test "a tie between favorites and others goes by the list, and not by their seeds" with scenarios {
  expect_book(
    "--book calm:5@4771,calm:5,calm:5@4766 --seed 4769",
    first_page: 1,
    last_page: 4,
    contents: """
      1. calm, size 5, seed 4771, detours 3, page 1, answer on page 4
      2. calm, size 5, seed 4769, detours 3, page 2, answer on page 4
      3. calm, size 5, seed 4766, detours 3, page 3, answer on page 4
      """,
  )
}

test "the saved pages are the book's, with its title" with scenarios {
  expected = files_of(Book(book_list.parse("2xcalm:5"), 3, 7), Name.read("Kite Day"))
  with_tool(() => {
    expect run_command("--book 2xcalm:5 -s 3 --first-page 7 --title 'Kite Day' -o book").exit_code
      == 0
    expect files_in("book") == expected
  })
}

test "with no seed, each run makes a new book" with scenarios {
  with_tool(() => {
    runs = List.filled_by(3, index => run_command("--book calm:5 -o book{index}"))
    expect runs.all(done => done.exit_code == 0) and Set.of(runs.map(done => done.stdout)).size > 1
  })
}

test "a book of favorites is the same with any --seed, or none" with scenarios {
  expected = files_of(Book(book_list.parse("calm:5@3,calm:5@4"), 0, 1), none)
  seed_option = each("", "--seed 3", "--seed 99")
  with_tool(() => {
    expect run_command("--book calm:5@3,calm:5@4 -o book {seed_option}").exit_code == 0
    expect files_in("book") == expected
  })
}

test "--help shows how to ask for a favorite" with scenarios {
  with_tool(() => {
    expect run_command("--help").stdout.contains("2xcalm,gusty:9@412,stormy@7")
  })
}

test "a second book is refused, and the first is left untouched" with scenarios {
  with_tool(() => {
    expect run_command("--book 2xcalm:5 --seed 9 --out book").exit_code == 0
    expect refusal("--book calm --seed 1 --out book", exit_code: 1)
      == "kites: the --out folder must be empty, so that two books never mix, but it holds page-001.svg\n"
  })
}

type EntryKind = file | folder | broken_link

test "whatever a folder holds, the refusal names the first of it and no more" with scenarios {
  set_time_limit(120s)
  left_by_a_killed_run = ".page-004.svg.9515c57b9738dea7.saving~"
  in_order = [
    "#draft",
    ".DS_Store",
    left_by_a_killed_run,
    "Proofs for Friday",
    "notes.txt",
    "page-001.svg",
    "עותק",
  ]

  // Each name is tried as the first in the folder, with every mix of those that sort after it.
  first = each(0..in_order.size)
  var held: List<Text> = [in_order[first]]
  for name in in_order[first + 1..] {
    if each(false, true) { held.push(name) }
  }

  kind = each(EntryKind.all)
  with_tool(() => {
    main_host().run_function(() => {
      io.make_folders("book")
      for name in held {
        match kind {
          :file => io.save("book/{name}", "old")
          :folder => io.make_folders("book/{name}")
          :broken_link => file_details.make_symlink("nowhere", "book/{name}")
        }
      }
    })

    message = refusal("--book calm:5 --seed 1 --out book", exit_code: 1)
    expect message.contains("must be empty")
    expect held.filter(name => message.contains(name)) == [held[0]]
  })
}

test "two books that are saved at once don't mix, even with different page numbers" with scenarios {
  set_time_limit(120s)
  with_tool(() => {
    check_concurrent("--book calm:5 -s 1 -o book", "--book calm:5 -s 2 --first-page 5 -o book")
  })
}

// What someone else may do to the folder `book`. After a move, the folder is named `old`.
table Meddling      | is_move: Bool {
  rename            | true
  replace           | true
  replace_with_book | true
  relink            | true
  remove            | false
  remove_for_book   | false
  clear             | false
}

fn Meddling.prepare(self) {
  main_host().run_function(() => {
    io.make_folders(if self is :relink { "old" } else { "book" })
    if self is :relink { file_details.make_symlink("old", "book") }
  })
}

fn Meddling.carry_out(self) {
  main_host().run_function(() => match self {
    :rename | :replace | :replace_with_book => io.rename("book", "old")
    :relink => io.remove("book")
    :remove | :remove_for_book => io.remove_tree("book")

    // `rm -r` only gets this far if a page is saved just before it removes the folder itself.
    :clear => for name in io.list_names("book") { io.remove("book/{name}") }
  })

  match self {
    :replace => main_host().run_function(() => io.make_folders("book"))
    :replace_with_book | :remove_for_book => {
      expect run_command("--book calm:5 -s 2 -o book").exit_code == 0
    }
    :relink => {
      expect run_command("--book calm:5 -s 2 --first-page 50 -o other").exit_code == 0
      main_host().run_function(() => file_details.make_symlink("other", "book"))
    }
    :rename | :remove | :clear => {}
  }
}

const small_book = "--book 2xcalm:5 -s 1"

// Saves the small book in `book`, and calls `meanwhile` just before one of its file operations. The
// test runs once for each operation. There's no second result if the run ended before it got there.
fn save_interrupted<T>(meanwhile: concurrent fn() -> T) -> (CommandResult, T?) {
  more_than_needed = 50
  operation = each(1..=more_than_needed)
  (done, seen) = sim.pause_at_file_operation(
    operation,
    1m,
    () => run_command("{small_book} -o book"),
    _ => meanwhile(),
  )

  // If a run ever gets this far, its later operations are being left out.
  if operation == more_than_needed { expect seen is none }
  (done, seen)
}

test "a run keeps to its own folder, whatever is done to that and whenever" with scenarios {
  set_time_limit(120s)
  meddling = each(Meddling.all)
  with_tool(() => {
    success = run_command("{small_book} -o alone")
    whole = files_in("alone")
    meddling.prepare()
    (done, seen) = save_interrupted(() => {
      before = files_in("book")
      meddling.carry_out()
      (before, files_in("book"))
    })

    (saved_so_far, theirs) = seen else return
    is_failure = done.exit_code == 1 and done.stdout == ""
    if saved_so_far.is_empty() and files_in("old").is_empty() {
      // It may not have come to its folder yet, and then it takes `book` as it finds it.
      expect if is_failure {
        files_in("book") == theirs
      } else {
        done == success and theirs.is_empty() and files_in("book") == whole
      }
    } else {
      expect files_in("book") == theirs
      if meddling.is_move {
        expect done == success and files_in("old") == whole
      } else {
        // A book that's whole may be removed just after the run has last looked at it.
        expect is_failure or (done == success and saved_so_far == whole)
      }
    }
  })
}

test "a file that someone else saves under a page's name is never removed" with scenarios {
  set_time_limit(120s)
  with_tool(() => {
    main_host().run_function(() => io.make_folders("book"))
    (done, is_theirs) = save_interrupted(() => {
      is_free = not files_in("book").has("page-002.svg")
      if is_free { write_file("book/page-002.svg", "theirs") }
      is_free
    })

    if is_theirs == true {
      expect done.exit_code == 1 and done.stdout == ""
      expect files_in("book") == Map.of_pairs([("page-002.svg", "theirs")])
    }
  })
}

type FolderState = missing | empty | link | used

test "however a folder's path is written, the run does the same" with scenarios {
  set_time_limit(120s)
  spelling = each("book/.", "book/", "book/./", "book/./.", "./book//.", "/here/book/.")
  state = each(FolderState.all)
  var outcomes = List<(CommandResult, Map<Text, Text>)>()
  with_tool(() => {
    for path in ["book", spelling] {
      main_host().run_function(() => {
        io.remove_tree("book")
        io.remove_tree("real")
        if state is not :missing {
          io.make_folders(if state is :link { "real" } else { "book" })
        }

        if state is :link { file_details.make_symlink("real", "book") }
        if state is :used { io.save("book/notes.txt", "old") }
      })

      outcomes.push((run_command("--book calm --seed 1 --out {path}"), files_in("book")))
    }
  })

  expect outcomes[1] == outcomes[0]
  if state is not :used {
    expect outcomes[1].0
      == CommandResult { stdout: "1. calm, size 6, seed 1, detours 3, page 1, answer on page 2\n" }
  }
}

test "a book can't be saved in a file" with scenarios {
  with_tool(() => {
    expect refusal("--book calm:5 -o old.svg", exit_code: 1).contains("old.svg")
  })
}

test "if the disk fills up partway, no pages are left and no contents are printed" with scenarios {
  with_tool(() => {
    // There's room for the first page.
    main_host().edit_disk(disk => { disk.free_bytes = 20_000 })
    failed = run_command("--book 3xcalm:5 -s 1 -o book")
    expect failed.exit_code == 1 and failed.stdout == "" and failed.stderr.contains("page-002.svg")
    expect files_in("book").is_empty()
  })
}

test "wrong options for a book are refused, and nothing is written" with scenarios {
  (arguments, message) = each(
    ("--book 20xcalm,5xbreezy --out book", "1 to 24 puzzles"),
    ("--book calm,stormy:8 --out book", "a stormy puzzle needs a size from 9 to 10"),
    ("--book 0xcalm --out book", "calm, breezy, gusty or stormy"),
    ("--book '' --out book", "3xcalm:5,breezy"),
    ("--book breezy,1xcalm@5 --out book", "a count or a seed but not both"),
    ("--book calm@,breezy --out book", "an @ needs a seed after it"),
    (
      "--book calm@9223372036854775808 --out book",
      "A seed is digits, with a minus if it's negative, from -9223372036854775808 to 9223372036854775807",
    ),
    ("--book 24xcalm,gusty@7 --out book", "1 to 24 puzzles"),
    ("--book calm@5,breezy,calm:6@5 --out book", "calm:6@5 and calm:6@5 are the same puzzle"),
    (
      "--book calm:5@4766,calm:5@4770 --out book",
      "calm:5@4766 and calm:5@4770 are the same puzzle",
    ),
    ("--book calm --title ' ' --out book", "1 to 40 characters"),
    ("--book calm@1 --book breezy@2 --out book", "--book was given twice"),
    ("--book calm", "--book needs --out FOLDER"),
    ("--book calm --grade calm --out book", "can't go with --grade, --size or --answer"),
    ("--book calm --size 6 --out book", "can't go with --grade, --size or --answer"),
    ("--book calm --answer corner --out book", "can't go with --grade, --size or --answer"),
    ("--book calm --first-page 0 --out book", "1 to 900"),
    ("--book calm --first-page 901 --out book", "1 to 900"),
    ("--first-page 1 --out book", "--first-page can only go with --book"),
  )

  with_tool(() => { expect refusal(arguments, exit_code: 2).contains(message) })
}
