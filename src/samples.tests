// Hand-made strings for other modules' tests.
import ./grid { Cell }
import ./puzzle { KiteString, Puzzle }

// Returns the string that starts in this cell and follows `steps`, a letter each for up, down, left
// and right.
pub fn walk(row: Int, column: Int, steps: Str) -> KiteString {
  var cells: KiteString = [Cell { row, column }]
  for step in steps.chars {
    last = cells[cells.size - 1]
    (down, right) = match step {
      'u' => (-1, 0)
      'd' => (1, 0)
      'l' => (0, -1)
      'r' => (0, 1)
      else => panic("a step is one of u, d, l and r")
    }

    cells.push(Cell { row: last.row + down, column: last.column + right })
  }

  cells
}

// Capitals mark the kites and flyers:
//
//     a a a a a
//     a B b B a
//     a C c C a
//     A D d D A
//     E e e e E
pub fn arch() -> Puzzle {
  Puzzle.check(5, [
    walk(3, 0, "uuurrrrddd"),
    walk(1, 1, "rr"),
    walk(2, 3, "ll"),
    walk(3, 1, "rr"),
    walk(4, 0, "rrrr"),
  ])
}
