// Makes puzzles, by weaving answers until one passes every rule.
import random
import ./grade { Grade }
import ./grid { Side }
import ./puzzle { KiteString, Puzzle }
import ./weave

// Returns a puzzle with one pair fewer than its side. The same arguments give the same puzzle.
pub fn make(side: Side, wanted: Grade, seed: Int) -> Puzzle {
  // A grade can be rare or impossible in other sizes, and the search might never end.
  require wanted.comes_in(side)
  claim result.side == side and grade.of(result) == wanted
  claim result.answer.size == side - 1

  // Every string covers at least four cells, and no kite is lower than its flyer.
  claim every string in result.answer { string.size >= 4 }
  claim every string in result.answer { string[0].row <= string[string.size - 1].row }

  var rng = random.new(seed)
  loop {
    strings = weave.weave(side, side - 1, edit rng) else continue
    candidate = Puzzle.check(side, strings.map(string => with_kite_on_top(string))) catch flaw {
      if flaw is :other_routings { continue }
      panic("weaving broke a rule: {flaw}")
    }

    if grade.of(candidate) == wanted { return candidate }
  }
}

// Turns a string so that its kite is no lower on the page than its flyer.
fn with_kite_on_top(string: KiteString) -> KiteString {
  claim result[0].row <= result[result.size - 1].row
  claim result == string or result == string.reversed()

  if string[0].row <= string[string.size - 1].row { string } else { string.reversed() }
}
