// A slow and obvious way to count routings, which shares no logic with the sweep.
import ./grid { Cell, Pair }

pub fn count_routings(side: Int, pairs: [Pair]) -> Int {
  var taken = List.filled(side, List.filled(side, false))
  for pair in pairs {
    for cell in [pair.kite, pair.flyer] { taken[cell.row][cell.column] = true }
  }

  count_from_kite(edit taken, pairs)
}

fn count_from_kite(edit taken: List<List<Bool>>, pairs: [Pair]) -> Int {
  pair = pairs.first() else return 1
  count_from(edit taken, pairs, pair.kite.row, pair.kite.column)
}

// Counts the ways to finish the first pair's string from this cell, and then to join the rest.
fn count_from(edit taken: List<List<Bool>>, pairs: [Pair], row: Int, column: Int) -> Int {
  var total = 0
  for (r, c) in [(row - 1, column), (row + 1, column), (row, column - 1), (row, column + 1)] {
    if r == pairs[0].flyer.row and c == pairs[0].flyer.column {
      total += count_from_kite(edit taken, pairs[1..])
    } else if 0 <= r < taken.size and 0 <= c < taken.size and not taken[r][c] {
      taken[r][c] = true
      total += count_from(edit taken, pairs, r, c)
      taken[r][c] = false
    }
  }

  total
}
