// kites [--grade GRADE] [--size N] [--seed N] [--answer PLACE] [--title TEXT] [-o FILE]
import cli
import io
import ./festival { Name }
import ./grade { Grade }
import ./grid { Side }
import ./maker
import ./sheet

// Makes a puzzle in which each kite has to be joined to its flyer, and draws it as SVG.
data Options {
  grade: Grade?,  // how winding the strings are
  size: GridSize?,  // squares along each side
  seed: Int?,  // repeat a puzzle, given its --grade and --size too
  answer: sheet.AnswerPlace = :corner,  // where to show the answer
  title: cli.AnyText?,  // head every page with the festival's name (1 to 40 characters)
  out: cli.File?,  // save the SVG here instead of printing it
}

Options is cli.Cli {
  grade as "-g --grade",
  size as "-n --size",
  seed as "-s --seed",
  answer as "-a --answer",
  title as "--title TEXT",
  out as "-o --out"
}

type GridSize = Int where 5 <= it <= 10

// Fills in whichever of the grade and the size was left out.
fn grade_and_side(wanted: Grade?, size: GridSize?) -> (Grade, Side) {
  claim if wanted is some(level) { result.0 == level }
  claim if size is some(side) { result.1 == side }

  // Only a grade and a size that were both asked for can clash.
  claim if wanted is none or size is none { result.0.comes_in(result.1) }

  match (wanted, size) {
    (none, none) => (Grade.breezy, Grade.breezy.usual)
    (some(level), none) => (level, level.usual)
    (none, some(side)) =>
      (Grade.all.first_where(level => level.usual >= side) else Grade.stormy, side)
    (some(level), some(side)) => (level, side)
  }
}

fn wrong_option(message: LogLine) -> cli.Error { cli.invalid("kites", message) }

fn festival_name(title: cli.AnyText?) -> Name? {
  Name.read((try title).text()) else fail wrong_option(
    "--title takes 1 to 40 characters, not all spaces, and no control characters or others that SVG can't hold"
  )
}

fn main() -> u8 {
  options = cli.read<Options>("kites") catch e { return cli.report(e) }
  name = festival_name(options.title) catch e { return cli.report(e) }
  (level, side) = grade_and_side(options.grade, options.size)
  if not level.comes_in(side) {
    return cli.report(
      wrong_option("a {level} puzzle needs a --size from {level.smallest} to {level.largest}")
    )
  }

  // The seed is printed on the sheet, so a random one is short enough to type.
  seed = options.seed else Random.below(1_000_000)
  svg = sheet.draw(maker.make(side, level, seed), seed, options.answer, name)
  io.save_or_print(options.out?.path(), add => add(svg)) catch e {
    return io.report(1, "kites: {e}")
  }

  0
}
