// The square grid that a puzzle is drawn on.

pub const max_side = 10

// The number of cells along each side of a grid.
pub type Side = Int where 1 <= it <= max_side
pub type Coordinate = Int where 0 <= it < max_side

// Row 0 is at the top, and column 0 is on the left.
pub data Cell { row: Coordinate, column: Coordinate }

// The two cells that one string has to join.
pub data Pair { kite: Cell, flyer: Cell }

// Returns the fewest steps between two cells, where a step crosses one side of a cell.
pub fn distance(a: Cell, b: Cell) -> Int {
  claim result
    == max(a.row, b.row) - min(a.row, b.row) + max(a.column, b.column) - min(a.column, b.column)

  (a.row - b.row).abs() + (a.column - b.column).abs()
}

pub fn are_neighbors(a: Cell, b: Cell) -> Bool {
  // Neighbors share a side. Cells that only meet at a corner don't count.
  claim result
    == (a.row == b.row and (a.column == b.column + 1 or b.column == a.column + 1)
      or a.column == b.column and (a.row == b.row + 1 or b.row == a.row + 1))

  distance(a, b) == 1
}

pub fn Cell.is_inside(self, side: Side) -> Bool { @row < side and @column < side }

expect distance(Cell { row: 1, column: 4 }, Cell { row: 3, column: 1 }) == 5
