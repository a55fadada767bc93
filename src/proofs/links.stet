// Looks at a routing as the sweep does, as the sides of each cell that a string crosses. Rows and
// columns may be off the grid here, where there's never a string.
import ../frontier { PairIndex }
import ../grid { Cell, Pair, Side }
import ../puzzle { KiteString }
import ../routing { is_routing }
import ./crossings { Crossing, Sides, is_one_string }

// A pair's string, and how far along it a cell is.
pub spec data Place { pair: Int, index: Int }

spec fn is_at(cell: Cell, row: Int, column: Int) -> Bool {
  cell.row == row and cell.column == column
}

pub spec fn place_of(strings: [KiteString], row: Int, column: Int) -> Place? {
  opaque

  claim if result is some(place) {
    0 <= place.pair < strings.size
      and 0 <= place.index < strings[place.pair].size
      and is_at(strings[place.pair][place.index], row, column)
  } else {
    every string in strings {
      every cell in string { not is_at(cell, row, column) }
    }
  }

  for pair, string in strings {
    for index, cell in string {
      if is_at(cell, row, column) { return Place { pair, index } }
    }
  }

  none
}

spec fn link(behind: Place?, ahead: Place?) -> Crossing? {
  (some(a), some(b)) = (behind, ahead) else return none
  if a.pair != b.pair or (a.index - b.index).abs() != 1 { return none }
  Crossing { pair: a.pair, behind: a.index, ahead: b.index }
}

pub spec fn below(strings: [KiteString], row: Int, column: Int) -> Crossing? {
  link(place_of(strings, row, column), place_of(strings, row + 1, column))
}

pub spec fn right_of(strings: [KiteString], row: Int, column: Int) -> Crossing? {
  link(place_of(strings, row, column), place_of(strings, row, column + 1))
}

pub spec fn sides_of(strings: [KiteString], row: Int, column: Int) -> Sides {
  Sides {
    left: right_of(strings, row, column - 1),
    top: below(strings, row - 1, column),
    bottom: below(strings, row, column),
    right: right_of(strings, row, column),
  }
}

proof fn place_of_cell(strings: [KiteString], pair: Int, index: Int) {
  require routing.uses_no_cell_twice(strings), 0 <= pair < strings.size
  claim if 0 <= index < strings[pair].size {
    place_of(strings, strings[pair][index].row, strings[pair][index].column)
      == Place { pair, index }
  }
}

// Whether `anchor` is the pair whose kite or flyer is in a cell.
pub spec fn is_anchor(pairs: [Pair], cell: Cell, anchor: PairIndex?) -> Bool {
  if anchor is some(own) {
    own < pairs.size and (pairs[own].kite == cell or pairs[own].flyer == cell)
  } else {
    every pair in pairs { pair.kite != cell and pair.flyer != cell }
  }
}

pub proof fn cell_has_one_string(
  side: Side,
  pairs: [Pair],
  strings: [KiteString],
  cell: Cell,
  anchor: PairIndex?,
) {
  spec place = place_of(strings, cell.row, cell.column) else Place { pair: 0, index: 0 }

  require is_routing(side, pairs, strings), is_anchor(pairs, cell, anchor)
  require every pair in pairs { pair.kite != pair.flyer }

  claim is_one_string(sides_of(strings, cell.row, cell.column), anchor, place.pair, place.index)

  if anchor is some(own) {
    place_of_cell(strings, own, 0)
    place_of_cell(strings, own, strings[own].size - 1)
  }

  if place_of(strings, cell.row, cell.column) is not none {
    prove routing.joins(side, pairs[place.pair], strings[place.pair])
    place_of_cell(strings, place.pair, place.index - 1)
    place_of_cell(strings, place.pair, place.index + 1)
  }
}

// Whether a string crosses the bottom of a cell in both routings or in neither, and the same for
// its right side.
pub spec fn agree_at(a: [KiteString], b: [KiteString], row: Int, column: Int) -> Bool {
  (below(a, row, column) is none) == (below(b, row, column) is none)
    and (right_of(a, row, column) is none) == (right_of(b, row, column) is none)
}

pub spec fn agree(side: Side, a: [KiteString], b: [KiteString]) -> Bool {
  every row in 0..side {
    every column in 0..side { agree_at(a, b, row, column) }
  }
}

proof fn strings_start_alike(
  side: Side,
  pairs: [Pair],
  a: [KiteString],
  b: [KiteString],
  pair: Int,
  last: Int,
) {
  require is_routing(side, pairs, a), is_routing(side, pairs, b), agree(side, a, b)
  require 0 <= pair < pairs.size, 0 <= last < a[pair].size
  decreases last
  claim last < b[pair].size and every i in 0..=last { a[pair][i] == b[pair][i] }

  prove routing.joins(side, pairs[pair], a[pair]) and routing.joins(side, pairs[pair], b[pair])

  if last == 0 { return }
  strings_start_alike(side, pairs, a, b, pair, last - 1)

  // The other routing crosses the same side, and it isn't going back the way that it came.
  (here, next) = (a[pair][last - 1], a[pair][last])
  place_of_cell(a, pair, last - 1)
  place_of_cell(a, pair, last)
  place_of_cell(a, pair, last - 2)
  place_of_cell(b, pair, last - 1)
  prove agree_at(a, b, here.row, here.column) and agree_at(a, b, next.row, next.column)
  prove place_of(b, next.row, next.column) == Place { pair, index: last }
}

// Two routings that cross the same sides are the same routing.
pub proof fn sides_decide_routing(side: Side, pairs: [Pair], a: [KiteString], b: [KiteString]) {
  require is_routing(side, pairs, a), is_routing(side, pairs, b), agree(side, a, b)
  claim a == b

  prove every pair in 0..pairs.size { a[pair] == b[pair] } by {
    // The first routing's string is the start of the second's.
    strings_start_alike(side, pairs, a, b, pair, a[pair].size - 1)

    // Each string is the start of the other, so they're the same.
    strings_start_alike(side, pairs, b, a, pair, b[pair].size - 1)
  }
}
