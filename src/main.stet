// kites [--grade GRADE] [--size N] [--seed N] [--answer PLACE] [--title TEXT] [-o FILE]
// kites --book LIST --out FOLDER [--seed N] [--first-page N] [--title TEXT]
import cli
import io
import ./book { Book }
import ./book_folder { NotEmpty }
import ./book_list
import ./book_pages
import ./festival { Name }
import ./grade { Grade }
import ./grid { Side }
import ./maker
import ./sheet

// Makes a puzzle in which each kite has to be joined to its flyer, or a book of them, as SVG.
data Options {
  grade: Grade?,  // how winding the strings are
  size: GridSize?,  // squares along each side
  seed: Int?,  // repeat a puzzle, given its --grade and --size too, or start a book from it
  answer: sheet.AnswerPlace?,  // where to show the answer, which is in the corner by default
  festival_name: cli.AnyText?,  // head every page with the festival's name (1 to 40 characters)

  // make a book of 1 to 24 puzzles, with answers at the back. LIST has grades, each with an
  // optional count and size, as in 3xcalm:5,breezy,2xstormy. For a favorite puzzle, end an entry
  // that has no count with @ and its seed, as in 2xcalm,gusty:9@412,stormy@7
  book: Text?,
  first_page: book.FirstPage?,  // number a book's pages from here, instead of from 1
  out: cli.File?,  // save the SVG here instead of printing it. A book needs a new or empty folder
}

Options is cli.Cli {
  grade as "-g --grade",
  size as "-n --size",
  seed as "-s --seed",
  answer as "-a --answer",
  festival_name as "--title TEXT",
  book as "--book LIST",
  out as "-o --out"
}

type GridSize = Int where 5 <= it <= 10

// Fills in whichever of the grade and the size was left out.
fn grade_and_side(wanted: Grade?, size: GridSize?) -> (Grade, Side) {
  claim if wanted is some(level) { result.0 == level }
  claim if size is some(side) { result.1 == side }

  // Only a grade and a size that were both asked for can clash.
  claim if wanted is none or size is none { result.0.comes_in(result.1) }

  match (wanted, size) {
    (none, none) => (Grade.breezy, Grade.breezy.usual)
    (some(level), none) => (level, level.usual)
    (none, some(side)) =>
      (Grade.all.first_where(level => level.usual >= side) else Grade.stormy, side)
    (some(level), some(side)) => (level, side)
  }
}

fn wrong_option(message: LogLine) -> cli.Error { cli.invalid("kites", message) }

fn read_name(argument: cli.AnyText?) -> Name? {
  Name.read((try argument).text()) else fail wrong_option(
    "--title takes 1 to 40 characters, not all spaces, and no control characters or others that SVG can't hold"
  )
}

// The seed is printed on the sheet, so a random one is short enough to type.
fn seed_or_random(given: Int?) -> Int { given else Random.below(1_000_000) }

fn make_sheet(options: Options, name: Name?) {
  if options.first_page is not none { fail wrong_option("--first-page can only go with --book") }

  (level, side) = grade_and_side(options.grade, options.size)
  if not level.comes_in(side) {
    fail wrong_option("a {level} puzzle needs a --size from {level.smallest} to {level.largest}")
  }

  seed = seed_or_random(options.seed)
  svg = sheet.draw(maker.make(side, level, seed), seed, options.answer else :corner, name)
  io.save_or_print(options.out?.path(), add => add(svg))
}

fn make_book(list: Str, options: Options, name: Name?) {
  // The contents are only printed once every page is saved.
  claim before io.with_stdout(_) { book_folder.save returned _ }

  // That one save is all that touches a file, so the run keeps to its folder.
  claim book_folder.save.calls.size <= 1
  claim never uses files except [book_folder.save]

  if options.grade is not none or options.size is not none or options.answer is not none {
    fail wrong_option(
      "--book can't go with --grade, --size or --answer, only with --out, --seed, --first-page and --title"
    )
  }

  folder = options.out?.path() else fail wrong_option("--book needs --out FOLDER")
  requests = book_list.parse(list) catch mistake { fail wrong_option(mistake.message()) }

  made = Book(requests, seed_or_random(options.seed), options.first_page else 1) catch same {
    fail wrong_option(same.message())
  }

  book_folder.save(folder, book_pages.draw(made, name))
  io.with_stdout(add => add(made.contents()))
}

fn run() {
  options = cli.read<Options>("kites", reject_repeats: true)
  name = read_name(options.festival_name)
  if options.book is some(list) {
    make_book(list, options, name)
  } else {
    make_sheet(options, name)
  }
}

fn main() -> u8 {
  run() catch e {
    return match e {
      cli.Error(wrong) => cli.report(wrong)
      io.Error(failure) => io.report(1, "kites: {failure}")
      NotEmpty(held) => io.report(
        1,
        "kites: the --out folder must be empty, so that two books never mix, but it holds {held.first_name}",
      )
    }
  }

  0
}
