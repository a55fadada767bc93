// A puzzle that has passed every rule. Other modules can only get one from `Puzzle.check`.
import ./frontier { max_pairs }
import ./grid { Cell, Pair, Side, are_neighbors }
import ./routing { is_routing }
import ./sweep

// The cells that a string passes through, in order from its kite to its flyer.
pub type KiteString = List<Cell> where it.size > 0

// How many times the strings pass through a cell.
pub spec fn visits(strings: [KiteString], cell: Cell) -> Int {
  strings.sum(string => string.count_of(cell))
}

pub type Puzzle { pub readonly side: Side, pub readonly answer: List<KiteString> }
  claim @answer.size <= max_pairs

  // Each string stays on the grid, and goes from its kite to its flyer without a jump.
  claim every string in @answer {
    every cell in string { cell.row < @side and cell.column < @side }
  }
  claim every string in @answer {
    every i in 1..string.size { are_neighbors(string[i - 1], string[i]) }
  }

  // Every cell belongs to exactly one string, which passes through it once.
  claim every row in 0..@side {
    every column in 0..@side { visits(@answer, Cell { row, column }) == 1 }
  }

  // No kite starts on or next to its own flyer.
  claim every string in @answer {
    string[0] != string[string.size - 1] and not are_neighbors(string[0], string[string.size - 1])
  }

  // The sweep finds no other routing.
  claim sweep.count_routings(@side, pairs_of(@answer)) == 1

  // The answer joins the pairs, and nothing else does, even if it leaves cells empty.
  claim is_routing(@side, pairs_of(@answer), @answer)
  claim every other: List<KiteString> {
    if is_routing(@side, pairs_of(@answer), other) { other == @answer }
  }

pub type Flaw =
  | too_many_pairs
  | leaves_the_grid
  | broken_string
  | cell_not_used_once
  | neighboring_pair
  | other_routings

// Makes a puzzle from its answer, or fails with the first rule that the answer breaks.
pub fn Puzzle.check(side: Side, take answer: List<KiteString>) -> Puzzle {
  claim if succeeds { result.side == side and result.answer == old answer }

  if answer.size > max_pairs { fail Flaw.too_many_pairs }
  if not answer.all(string => string.all(cell => cell.is_inside(side))) {
    fail Flaw.leaves_the_grid
  }

  if not answer.all(string => is_unbroken(string)) { fail Flaw.broken_string }
  if not uses_every_cell_once(side, answer) { fail Flaw.cell_not_used_once }
  if not answer.all(string => ends_are_apart(string)) { fail Flaw.neighboring_pair }
  if sweep.count_routings(side, pairs_of(answer)) != 1 { fail Flaw.other_routings }

  proof visited_once_is_used_once(answer)
  Puzzle { side, answer }
}

// Returns all that a solver is given.
pub fn Puzzle.pairs(self) -> List<Pair> {
  // There's a pair for each string, in the same order, and it's at that string's ends.
  claim result.size == @answer.size
  claim every i, string in @answer {
    result[i].kite == string[0] and result[i].flyer == string[string.size - 1]
  }

  pairs_of(@answer)
}

fn pairs_of(answer: [KiteString]) -> List<Pair> {
  claim result.size == answer.size
  claim every i, string in answer {
    result[i].kite == string[0] and result[i].flyer == string[string.size - 1]
  }

  answer.map(string => Pair { kite: string[0], flyer: string[string.size - 1] })
}

fn is_unbroken(string: [Cell]) -> Bool {
  claim result == every i in 1..string.size { are_neighbors(string[i - 1], string[i]) }

  for i in 1..string.size {
    if not are_neighbors(string[i - 1], string[i]) { return false }
  }

  true
}

fn uses_every_cell_once(side: Side, answer: [KiteString]) -> Bool {
  claim if result {
    every row in 0..side {
      every column in 0..side { visits(answer, Cell { row, column }) == 1 }
    }
  }

  for row in 0..side {
    for column in 0..side {
      if count_visits(answer, Cell { row, column }) != 1 { return false }
    }
  }

  true
}

fn count_visits(answer: [KiteString], cell: Cell) -> Int {
  claim result == visits(answer, cell)

  answer.sum(string => string.count(each_cell => each_cell == cell))
}

proof fn visited_once_is_used_once(strings: [KiteString]) {
  require every string in strings {
    every cell in string { visits(strings, cell) == 1 }
  }

  claim routing.uses_no_cell_twice(strings)
}

fn ends_are_apart(string: KiteString) -> Bool {
  grid.distance(string[0], string[string.size - 1]) >= 2
}
