// Grades a puzzle by its detours. A detour is a step that takes a string farther from its flyer.
import ./grid { Cell, Side, are_neighbors, distance }
import ./puzzle { KiteString, Puzzle }

// A larger grid needs more detours, so each grade is only made in the sizes where it's common.
pub table Grade | label: Str | fewest_detours: Int | smallest: Side | usual: Side | largest: Side {
  calm          | "Calm"     | 0                   | 5              | 6           | 7
  breezy        | "Breezy"   | 5                   | 6              | 7           | 8
  gusty         | "Gusty"    | 10                  | 7              | 8           | 10
  stormy        | "Stormy"   | 16                  | 9              | 9           | 10
}

pub fn Grade.comes_in(self, side: Side) -> Bool { @smallest <= side <= @largest }

pub fn for_detours(detours: Size) -> Grade {
  // This is the hardest grade that the detours earn.
  claim result.fewest_detours <= detours
  claim every grade: Grade {
    if Int(grade) > Int(result) { detours < grade.fewest_detours }
  }

  var earned = Grade.calm
  for grade in Grade.all {
    if grade.fewest_detours <= detours { earned = grade }
  }

  earned
}

pub proof fn more_detours_are_never_easier(fewer: Size, more: Size) {
  require fewer <= more
  claim Int(for_detours(fewer)) <= Int(for_detours(more))
}

// How many more steps the strings take than they would if each went the direct way.
pub spec fn extra_steps(strings: [KiteString]) -> Int {
  strings.sum(string => string.size - 1 - distance(string[0], string[string.size - 1]))
}

pub fn of(puzzle: Puzzle) -> Grade {
  // The limits are those that README.md gives, and not read from the table.
  spec needed = extra_steps(puzzle.answer) / 2
  claim match result {
    :calm => needed <= 4
    :breezy => 5 <= needed <= 9
    :gusty => 10 <= needed <= 15
    :stormy => 16 <= needed
  }

  for_detours(total_detours(puzzle))
}

pub fn total_detours(puzzle: Puzzle) -> Size {
  // Every string's detours count, and each takes two extra steps.
  claim 2 * result == extra_steps(puzzle.answer)

  puzzle.answer.sum(string => detours(string))
}

pub fn detours(string: KiteString) -> Size {
  require every i in 1..string.size { are_neighbors(string[i - 1], string[i]) }

  // Each detour costs two steps more than the direct way: one away, and one back.
  claim string.size - 1 == distance(string[0], string[string.size - 1]) + 2 * result

  flyer = string[string.size - 1]
  var count = 0
  for i in 1..string.size {
    invariant i - 1 == distance(string[0], flyer) - distance(string[i - 1], flyer) + 2 * count

    if distance(string[i], flyer) > distance(string[i - 1], flyer) { count += 1 }
  }

  count
}
