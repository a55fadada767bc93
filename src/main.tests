// The command's tests run the real main on a simulated machine. This file has the helpers that they
// share, and the tests of its options. The rest are in main_sheets.tests, main_books.tests and
// main_folders.tests.
import server/scenarios { main_host, read_file, run_command }

pub fn with_tool(scene: fn()) {
  scenarios.run(main, autostart: false, files: [("old.svg", "old")], scene)
}

// Returns the text of each file in a folder, by its name. A missing folder has none.
pub fn files_in(folder: Path) -> Map<Text, Text> {
  main_host().run_function(() => {
    names = io.list_names(folder) catch io.Error { reason: :missing, .. } { [] }
    Map.of(names, name => (name, io.read_text("{folder}/{name}")))
  })
}

// Runs a command that has to exit with this code, having printed nothing and written nothing.
// Returns its message.
pub fn refusal(arguments: Str, exit_code: Int) -> Text {
  before = snapshot()
  done = run_command(arguments)
  expect done.exit_code == exit_code and done.stdout == ""
  expect snapshot() == before
  done.stderr
}

// Returns the path and the details of everything below the working folder, with each file's text.
fn snapshot() -> List<(Text, io.Stat, Text?)> {
  entries = main_host().run_function(() => io.walk(".", _ => true))
  entries.map(entry => {
    (entry.name, entry.stat, if entry.stat.kind is :file { read_file(entry.name) } else { none })
  })
}

test "a size chooses a grade, and a grade chooses a size" {
  expect [5, 6, 7, 8, 9, 10].map(size => grade_and_side(none, size).0.name)
    == ["calm", "calm", "breezy", "gusty", "stormy", "stormy"]
  expect Grade.all.map(level => Int(grade_and_side(level, none).1)) == [6, 7, 8, 9]
}

test "--help shows how to ask for a favorite" with scenarios {
  with_tool(() => {
    expect run_command("--help").stdout.contains("2xcalm,gusty:9@412,stormy@7")
  })
}

test "a grade is refused in every size that it doesn't come in" with scenarios {
  (level, low, high) = each(("calm", 5, 7), ("breezy", 6, 8), ("gusty", 7, 10), ("stormy", 9, 10))
  with_tool(() => {
    for size in 5..=10 {
      if low <= size <= high { continue }
      message = refusal("-g {level} -n {size}", exit_code: 2)
      expect message.contains("a {level} puzzle needs a --size from {low} to {high}")
    }
  })
}

test "wrong options for a sheet are refused, and nothing is written" with scenarios {
  (arguments, message) = each(
    ("--size 4", "--size"),
    ("--size 11", "--size"),
    ("--seed many", "--seed"),
    ("--grade windy", "--grade"),
    ("--grade stormy --size 5", "a stormy puzzle needs a --size from 9 to 10"),
    ("--seed 1 --title 'The Thirty-First Great Northern Kite Fair'", "1 to 40 characters"),
    ("--title ''", "1 to 40 characters"),
    ("--title '  '", "not all spaces"),
    ("--title 'Kite\tDay'", "no control characters"),
  )

  with_tool(() => {
    expect refusal("{arguments} -o old.svg", exit_code: 2).contains(message)
  })
}

test "wrong options for a book are refused, and nothing is written" with scenarios {
  (arguments, message) = each(
    ("--book 20xcalm,5xbreezy --out book", "1 to 24 puzzles"),
    ("--book calm,stormy:8 --out book", "a stormy puzzle needs a size from 9 to 10"),
    ("--book 0xcalm --out book", "calm, breezy, gusty or stormy"),
    ("--book '' --out book", "3xcalm:5,breezy"),
    ("--book breezy,1xcalm@5 --out book", "a count or a seed but not both"),
    ("--book calm@,breezy --out book", "an @ needs a seed after it"),
    (
      "--book calm@9223372036854775808 --out book",
      "A seed is digits, with a minus if it's negative, from -9223372036854775808 to 9223372036854775807",
    ),
    ("--book 24xcalm,gusty@7 --out book", "1 to 24 puzzles"),
    ("--book calm@5,breezy,calm:6@5 --out book", "calm:6@5 and calm:6@5 are the same puzzle"),
    (
      "--book calm:5@4766,calm:5@4770 --out book",
      "calm:5@4766 and calm:5@4770 are the same puzzle",
    ),
    (
      "--book calm:5@4767,breezy,calm:5@4768 --out book",
      "calm:5@4767 and calm:5@4768 are the same puzzle",
    ),
    ("--book calm --title ' ' --out book", "1 to 40 characters"),
    ("--book calm@1 --book breezy@2 --out book", "--book was given twice"),
    ("--book calm", "--book needs --out FOLDER"),
    ("--book calm --grade calm --out book", "can't go with --grade, --size or --answer"),
    ("--book calm --size 6 --out book", "can't go with --grade, --size or --answer"),
    ("--book calm --answer corner --out book", "can't go with --grade, --size or --answer"),
    ("--book calm --answer full --out book", "can't go with --grade, --size or --answer"),
    ("--book calm --first-page 0 --out book", "1 to 900"),
    ("--book calm --first-page 901 --out book", "1 to 900"),
    ("--first-page 1 --out book", "--first-page can only go with --book"),
  )

  with_tool(() => { expect refusal(arguments, exit_code: 2).contains(message) })
}

test "any option that's given twice is refused by name, and nothing is written" with scenarios {
  (short, long, value, others) = each(
    ("-g", "--grade", "calm", "-o new"),
    ("-n", "--size", "5", "-o new"),
    ("-s", "--seed", "1", ""),
    ("-a", "--answer", "full", "-o new"),
    ("-o", "--out", "new", "--book calm"),
    ("--title", "--title", "Aloft", "-o new"),
    ("--book", "--book", "calm", "-o new"),
    ("--first-page", "--first-page", "1", "--book calm -o new"),
  )

  forms = ["{short} {value}", "{long} {value}", "{long}={value}"]
  (first, second) = (forms[each(0..3)], forms[each(0..3)])
  with_tool(() => {
    expect refusal("{first} {others} {second}", exit_code: 2)
      == "kites: {long} was given twice (see --help)\n"
  })
}
