import ./maker
import ./puzzle { KiteString }
import ./samples

// Returns the puzzle with every cell of its answer moved.
fn redrawn(original: Puzzle, move: fn(Cell) -> Cell) -> Puzzle {
  Puzzle.check(original.side, original.answer.map(string => string.map(cell => move(cell))))
}

test "a puzzle repeats itself, however it's turned, mirrored, lettered or strung" {
  (side, turns, is_mirrored) = (each(5, 6), each(0..4), each(false, true))
  original = maker.make(side, :calm, 1)
  var moved = original
  for _ in 0..turns {
    moved = redrawn(moved, cell => Cell { row: cell.column, column: side - 1 - cell.row })
  }

  if is_mirrored {
    moved = redrawn(moved, cell => Cell { ..cell, row: side - 1 - cell.row })
  }

  var strings = moved.answer.reversed()
  strings[1].reverse()
  relettered = Puzzle.check(side, strings)
  expect repeats(original, moved) and repeats(original, relettered)
  expect repeats(relettered, original)
  expect not repeats(maker.make(side, :calm, 2), relettered)
}

fn stripes(side: Side, is_across: Bool) -> Puzzle {
  Puzzle.check(side, List.filled_by(side, at => {
    if is_across {
      samples.walk(at, 0, "r".repeat(side - 1))
    } else {
      samples.walk(0, at, "d".repeat(side - 1))
    }
  }))
}

test "puzzles of different sizes never repeat" {
  expect repeats(stripes(3, true), stripes(3, false))
  expect not repeats(stripes(3, true), stripes(4, true))
}

test "the same squares, paired another way, don't match" {
  [a, b, c, d] = samples.walk(0, 0, "rrr")[..] else panic("the walk has four cells")
  pairs = [Pair { kite: a, flyer: b }, Pair { kite: c, flyer: d }]
  others = [Pair { kite: a, flyer: c }, Pair { kite: b, flyer: d }]
  expect not each(Motion.all).matches(4, pairs, others)
}
