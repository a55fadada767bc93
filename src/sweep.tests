import random
import ./backtracking
import ./linking
import ./weave

fn pair(kite: (Int, Int), flyer: (Int, Int)) -> Pair {
  Pair { kite: Cell { row: kite.0, column: kite.1 }, flyer: Cell { row: flyer.0, column: flyer.1 } }
}

// These are the published numbers of self-avoiding paths across a grid, OEIS A007764.
test "one pair in opposite corners has the known number of routings" {
  known: List<i128> = [
    2, 12, 184, 8_512, 1_262_816, 575_780_564, 789_360_053_252, 3_266_598_486_981_642,
    41_044_208_702_632_496_804,
  ]

  for index, expected in known {
    last = index + 1
    expect count_routings(last + 1, [pair((0, 0), (last, last))]) == expected
    expect count_routings(last + 1, [pair((last, 0), (0, last))]) == expected
  }
}

test "pairs that would have to cross have no routing" {
  expect count_routings(3, [pair((0, 1), (2, 1)), pair((1, 0), (1, 2))]) == 0
}

test "routings that leave cells empty are counted" {
  // Both strings go straight, or one of them bends into the middle row in one of three ways.
  expect count_routings(3, [pair((0, 0), (0, 2)), pair((2, 0), (2, 2))]) == 7
}

test "loops that belong to no pair aren't counted" { expect count_routings(6, []) == 1 }

test "the most pairs on the largest grid" {
  // Nine strings run from the top to the bottom, and the last column is spare.
  columns = List.filled_by(max_pairs, column => pair((0, column), (9, column)))
  rows = List.filled_by(max_pairs, row => pair((row, 0), (row, 9)))
  expect count_routings(10, columns) > 1
  expect count_routings(10, columns) == linking.count_routings(10, rows)
  expect count_routings(10, columns) == count_routings(10, rows)
}

test "agrees with backtracking on scattered pairs" {
  side = each(3..=5)
  pair_count = each(1..=4)
  var rng = random.new(10 * side + pair_count), solvable = 0
  var cells = List.filled_by(side * side, at => (at / side, at % side))
  for _ in 0..150 {
    rng.shuffle(edit cells)
    pairs = List.filled_by(pair_count, index => pair(cells[2 * index], cells[2 * index + 1]))
    expected = backtracking.count_routings(side, pairs)
    expect count_routings(side, pairs) == expected
    expect linking.count_routings(side, pairs) == expected
    if expected > 0 { solvable += 1 }
  }

  // Agreeing that nothing can be solved would show very little.
  expect solvable > 0
}

// Woven pairs are the ones that the maker asks about. They always have a routing, and often more.
test "agrees with backtracking on woven pairs" {
  set_time_limit(120s)
  (side, pair_count) = each((5, 3), (5, 4), (6, 4), (6, 5))
  var rng = random.new(10 * side + pair_count), ambiguous = 0
  for _ in 0..40 {
    strings = weave.weave(side, pair_count, edit rng) else continue
    pairs = strings.map(string => Pair { kite: string[0], flyer: string[string.size - 1] })
    expected = backtracking.count_routings(side, pairs)
    expect expected >= 1 and count_routings(side, pairs) == expected
    if expected > 1 { ambiguous += 1 }
  }

  expect ambiguous > 0
}

// Taking a pair away leaves the others room for many routings.
test "agrees with linking on the larger grids" {
  set_time_limit(120s)
  side = each(7..=10)
  var rng = random.new(side), ambiguous = 0
  for _ in 0..6 {
    strings = weave.weave(side, side - 1, edit rng) else continue
    pairs = strings.map(string => Pair { kite: string[0], flyer: string[string.size - 1] })
    for skipped in 0..=1 {
      expected = linking.count_routings(side, pairs[skipped..])
      expect expected >= 1 and count_routings(side, pairs[skipped..]) == expected
      if expected > 1 { ambiguous += 1 }
    }
  }

  expect ambiguous >= 4
}
