// The frontier is the line between the cells that a sweep has passed and the ones that it hasn't.
// It has a slot for each place where a string could cross it, and records which of those loose ends
// belong together.
import ./grid { max_side }

pub const max_pairs = 9
pub type PairIndex = Int where 0 <= it < max_pairs

// There's a slot for each column, and one for the side of the cell that's next in the sweep.
pub type Slot = Int where 0 <= it <= max_side

// A piece of string that hasn't met a kite or a flyer has both of its ends on the frontier. Pieces
// can't cross, so their ends nest like brackets.
pub type End =
  | empty
  | opening          // the left end of such a piece
  | closing          // its right end
  | tied(PairIndex)  // an end that leads back to this pair's kite or flyer

// Each slot takes four bits, so that the frontier is cheap to copy and to use as a key.
pub type Frontier { bits: u64 = 0 }

pub fn Frontier.blank() -> Frontier { Frontier {} }

pub fn Frontier.at(self, slot: Slot) -> End {
  match Int((@bits >> (4 * slot)) & 15) {
    0 => :empty
    1 => :opening
    2 => :closing
    code => :tied(code - 3)
  }
}

pub fn Frontier.replacing(self, slot: Slot, end: End) -> Frontier {
  claim result.at(slot) == end
  claim every other in 0..=max_side {
    if other != slot { result.at(other) == @at(other) }
  }

  code: u64 = match end {
    :empty => 0
    :opening => 1
    :closing => 2
    :tied(pair) => u64(pair + 3)
  }

  Frontier { bits: (@bits & ~(u64(15) << (4 * slot))) | (code << (4 * slot)) }
}

// Moves every end one slot to the right, which frees slot 0 for the left edge of the next row.
pub fn Frontier.on_next_row(self) -> Frontier { Frontier { bits: @bits << 4 } }

// Returns the slot that holds the other end of the piece that opens or closes at `slot`.
pub fn Frontier.partner(self, slot: Slot) -> Slot {
  require @at(slot) is :opening | :closing

  step = if @at(slot) is :opening { 1 } else { -1 }
  var depth = 0, other: Slot = slot
  loop {
    match @at(other) {
      :opening => depth += 1
      :closing => depth -= 1
      :empty | :tied(_) => {}
    }

    if depth == 0 { return other }
    other += step
  }
}
