// What counts as a way to join the pairs. The claims that there's only one rest on this definition.
import ./grid { Cell, Pair, Side, are_neighbors }
import ./puzzle { KiteString }

// Whether each string joins its own pair, and no cell is used twice. Cells may be left empty.
pub spec fn is_routing(side: Side, pairs: [Pair], strings: [KiteString]) -> Bool {
  strings.size == pairs.size
    and (every i, string in strings { joins(side, pairs[i], string) })
    and uses_no_cell_twice(strings)
}

pub spec fn joins(side: Side, pair: Pair, string: KiteString) -> Bool {
  string[0] == pair.kite
    and string[string.size - 1] == pair.flyer
    and (every cell in string { cell.row < side and cell.column < side })
    and every i in 1..string.size { are_neighbors(string[i - 1], string[i]) }
}

pub spec fn uses_no_cell_twice(strings: [KiteString]) -> Bool {
  every a, string in strings {
    every b, other in strings {
      every i, cell in string {
        every j, other_cell in other {
          if cell == other_cell { a == b and i == j }
        }
      }
    }
  }
}

// A definition that asked too much would hide a second routing. This one turns a corner, and leaves
// a cell empty.
pub proof fn a_routing_may_leave_cells_empty(string: KiteString) {
  require string
    == [Cell { row: 1, column: 1 }, Cell { row: 0, column: 1 }, Cell { row: 0, column: 0 }]
  claim is_routing(2, [Pair { kite: string[0], flyer: string[2] }], [string])
}
