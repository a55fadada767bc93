// Tells when two puzzles are the same one, turned or mirrored.
import ./grid { Cell, Pair, Side }
import ./puzzle { Puzzle }

// Every way to turn or mirror a square, or to do neither. Turns are clockwise.
pub table Motion   | swaps_axes: Bool | flips_rows: Bool | flips_columns: Bool {
  unmoved          | false            | false            | false
  quarter_turn     | true             | false            | true
  half_turn        | false            | true             | true
  three_quarters   | true             | true             | false
  left_to_right    | false            | false            | true
  top_to_bottom    | false            | true             | false
  falling_diagonal | true             | false            | false
  rising_diagonal  | true             | true             | true
}

// Whether some motion puts one puzzle's pairs on the same squares as the other's, in any order.
pub spec fn is_repeat(a: Puzzle, b: Puzzle) -> Bool {
  a.side == b.side and any motion: Motion { coincide(motion, a.side, a.pairs(), b.pairs()) }
}

pub spec fn coincide(motion: Motion, side: Side, pairs: [Pair], others: [Pair]) -> Bool {
  (every pair in pairs {
    any other in others { lands_on(motion, side, pair, other) }
  })
    and every other in others {
      any pair in pairs { lands_on(motion, side, pair, other) }
    }
}

// Either end may be the kite.
pub spec fn lands_on(motion: Motion, side: Side, pair: Pair, other: Pair) -> Bool {
  takes(motion, side, pair.kite, other.kite) and takes(motion, side, pair.flyer, other.flyer)
    or takes(motion, side, pair.kite, other.flyer) and takes(motion, side, pair.flyer, other.kite)
}

// This spells each motion out, and doesn't read the table that the code uses.
pub spec fn takes(motion: Motion, side: Side, from: Cell, to: Cell) -> Bool {
  last = side - 1
  match motion {
    :unmoved => to.row == from.row and to.column == from.column
    :quarter_turn => to.row == from.column and to.column == last - from.row
    :half_turn => to.row == last - from.row and to.column == last - from.column
    :three_quarters => to.row == last - from.column and to.column == from.row
    :left_to_right => to.row == from.row and to.column == last - from.column
    :top_to_bottom => to.row == last - from.row and to.column == from.column
    :falling_diagonal => to.row == from.column and to.column == from.row
    :rising_diagonal => to.row == last - from.column and to.column == last - from.row
  }
}

pub fn repeats(a: Puzzle, b: Puzzle) -> Bool {
  claim result == is_repeat(a, b)

  a.side == b.side and Motion.all.any(motion => motion.matches(a.side, a.pairs(), b.pairs()))
}

pub proof fn repeating_is_mutual(a: Puzzle, b: Puzzle) { claim is_repeat(a, b) == is_repeat(b, a) }

fn Motion.matches(self, side: Side, pairs: [Pair], others: [Pair]) -> Bool {
  claim result == coincide(self, side, pairs, others)

  pairs.all(pair => others.any(other => @moves_onto(side, pair, other)))
    and others.all(other => pairs.any(pair => @moves_onto(side, pair, other)))
}

fn Motion.moves_onto(self, side: Side, pair: Pair, other: Pair) -> Bool {
  claim result == lands_on(self, side, pair, other)

  moved = (@move(side, pair.kite), @move(side, pair.flyer))
  (kite, flyer) = (Motion.unmoved.move(side, other.kite), Motion.unmoved.move(side, other.flyer))
  moved == (kite, flyer) or moved == (flyer, kite)
}

// Returns the row and the column that a cell ends up in.
fn Motion.move(self, side: Side, cell: Cell) -> (Int, Int) {
  (row, column) = if @swaps_axes { (cell.column, cell.row) } else { (cell.row, cell.column) }
  (
    if @flips_rows { side - 1 - row } else { row },
    if @flips_columns { side - 1 - column } else { column },
  )
}
