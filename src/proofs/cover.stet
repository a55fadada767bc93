// Strings that visit each cell at most once, counted together, don't have a cell in two places.
import ../grid { Cell }
import ../puzzle { KiteString, visits }
import ../routing

proof fn found_in_string(string: [Cell], cell: Cell, i: Int, j: Int) {
  require 0 <= i < string.size, 0 <= j < string.size, string[i] == cell, string[j] == cell
  claim string.count_of(cell) >= if i == j { 1 } else { 2 }
}

proof fn found_in_strings(strings: [KiteString], cell: Cell, a: Int, b: Int) {
  require 0 <= a < strings.size, 0 <= b < strings.size
  claim visits(strings, cell)
    >= strings[a].count_of(cell) + if a == b { 0 } else { strings[b].count_of(cell) }
}

pub proof fn visited_once_is_used_once(strings: [KiteString]) {
  require every string in strings {
    every cell in string { visits(strings, cell) == 1 }
  }

  claim routing.uses_no_cell_twice(strings)

  prove every a, string in strings {
    every b, other in strings {
      every i, cell in string {
        every j, other_cell in other {
          if cell == other_cell { a == b and i == j }
        }
      }
    }
  } by {
    if cell == other_cell {
      found_in_strings(strings, cell, a, b)
      found_in_string(string, cell, i, if a == b { j } else { i })
      found_in_string(other, cell, j, j)
    }
  }
}
