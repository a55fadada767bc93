import ./backtracking
import ./samples { walk }

fn three_rows() -> List<KiteString> { [walk(0, 0, "rr"), walk(1, 0, "rr"), walk(2, 2, "ll")] }

test "a puzzle keeps only the ends of its strings" {
  expect Puzzle.check(3, three_rows()).pairs() == [
    Pair { kite: Cell { row: 0, column: 0 }, flyer: Cell { row: 0, column: 2 } },
    Pair { kite: Cell { row: 1, column: 0 }, flyer: Cell { row: 1, column: 2 } },
    Pair { kite: Cell { row: 2, column: 2 }, flyer: Cell { row: 2, column: 0 } },
  ]
}

expect backtracking.count_routings(5, samples.arch().pairs()) == 1

test "a string can't leave the grid or jump" {
  expect Puzzle.check(2, three_rows()) fails :leaves_the_grid

  var jumping = three_rows()
  swap(edit jumping[0][1], edit jumping[1][1])
  expect Puzzle.check(3, jumping) fails :broken_string
}

test "a cell can't be empty, shared or visited twice" {
  expect Puzzle.check(3, []) fails :cell_not_used_once
  expect Puzzle.check(4, three_rows()) fails :cell_not_used_once
  expect Puzzle.check(3, three_rows() + [walk(0, 1, "dd")]) fails :cell_not_used_once
  expect Puzzle.check(3, [
    walk(0, 0, "rlrr"),
    walk(1, 0, "rr"),
    walk(2, 0, "rr"),
  ]) fails :cell_not_used_once
}

test "a kite can't start on or next to its flyer" {
  expect Puzzle.check(1, [walk(0, 0, "")]) fails :neighboring_pair
  expect Puzzle.check(2, [walk(0, 0, "r"), walk(1, 0, "r")]) fails :neighboring_pair
  expect Puzzle.check(3, [walk(0, 0, "rrdll"), walk(2, 0, "rr")]) fails :neighboring_pair
}

test "a second routing is refused, even if it leaves cells empty" {
  // No other routing fills the grid, but the first string can cut across and skip two cells.
  answer = [walk(0, 0, "ddru"), walk(0, 1, "rdd")]
  expect backtracking.count_routings(3, pairs_of(answer)) == 2
  expect Puzzle.check(3, answer) fails :other_routings
}

test "a puzzle can't have more pairs than the sweep can tell apart" {
  rows = List.filled_by(10, row => walk(row, 0, "rrrrrrrrr"))
  expect Puzzle.check(10, rows) fails :too_many_pairs
}
