// The frontier is the line between the cells that a sweep has passed and the ones that it hasn't.
// It has a slot for each place where a string could cross it, and records which of those loose ends
// belong together.
import ./grid { max_side }

pub const max_pairs = 9
pub type PairIndex = Int where 0 <= it < max_pairs

// There's a slot for each column, and one for the side of the cell that's next in the sweep.
pub const slot_count = max_side + 1
pub type Slot = Int where 0 <= it < slot_count

// A piece of string that hasn't met a kite or a flyer has both of its ends on the frontier. Pieces
// can't cross, so their ends nest like brackets.
pub type End =
  | empty
  | opening          // the left end of such a piece
  | closing          // its right end
  | tied(PairIndex)  // an end that leads back to this pair's kite or flyer

// Each slot takes four bits, so that the frontier is cheap to copy and to use as a key.
pub type Frontier { bits: u64 = 0 }
  // Every slot holds the code of an end, and nothing is stored past the last one.
  claim every slot in 0..=max_side { (@bits >> (4 * slot)) & 15 < 3 + max_pairs }
  claim @bits < 1 << (4 * slot_count)

// The frontier as a plain list, with an end for each slot.
pub spec fn Frontier.ends(self) -> [End] {
  claim result.size == slot_count
  claim every slot in 0..slot_count { result[slot] == @at(slot) }

  range_list(0, slot_count).map(slot => @at(slot))
}

pub spec fn is_blank(ends: [End]) -> Bool {
  every end in ends { end is :empty }
}

// How many more pieces open than close in the slots before `slot`.
pub spec fn depth_before(ends: [End], slot: Int) -> Int {
  if slot <= 0 or slot > ends.size { return 0 }
  depth_before(ends, slot - 1) + match ends[slot - 1] {
    :opening => 1
    :closing => -1
    :empty | :tied(_) => 0
  }
}

// Whether these slots hold a bracket and the one that closes it.
pub spec fn are_partners(ends: [End], left: Int, right: Int) -> Bool {
  0 <= left < right < ends.size
    and depth_before(ends, right + 1) == depth_before(ends, left)
    and every slot in left + 1..=right { depth_before(ends, slot) > depth_before(ends, left) }
}

pub fn Frontier.blank() -> Frontier {
  claim every other: Frontier { (other == result) == is_blank(other.ends()) }

  Frontier {}
}

pub fn Frontier.at(self, slot: Slot) -> End {
  claim never panics

  match Int((@bits >> (4 * slot)) & 15) {
    0 => :empty
    1 => :opening
    2 => :closing
    code => :tied(code - 3)
  }
}

pub fn Frontier.replacing(self, slot: Slot, end: End) -> Frontier {
  claim result.at(slot) == end
  claim every other in 0..=max_side {
    if other != slot { result.at(other) == @at(other) }
  }

  claim result.ends() == @ends().with_item_at(slot, end)

  code: u64 = match end {
    :empty => 0
    :opening => 1
    :closing => 2
    :tied(pair) => u64(pair + 3)
  }

  Frontier { bits: (@bits & ~(u64(15) << (4 * slot))) | (code << (4 * slot)) }
}

// Moves every end one slot to the right, which frees slot 0 for the left edge of the next row.
pub fn Frontier.on_next_row(self) -> Frontier {
  // No string crosses the grid's right edge, so no end is pushed off.
  require @at(max_side) is :empty
  claim result.ends() == [End.empty] + @ends()[..max_side]

  Frontier { bits: @bits << 4 }
}

// Returns the slot that holds the other end of the piece that opens or closes at `slot`.
pub fn Frontier.partner(self, slot: Slot) -> Slot {
  require @at(slot) is :opening | :closing
  claim if @at(slot) is :opening {
    are_partners(@ends(), slot, result)
  } else {
    are_partners(@ends(), result, slot)
  }

  step = if @at(slot) is :opening { 1 } else { -1 }
  var depth = 0, other: Slot = slot
  loop {
    invariant if step == 1 {
      other >= slot
        and depth == depth_before(@ends(), other) - depth_before(@ends(), slot)
        and every passed in slot + 1..=other {
          depth_before(@ends(), passed) > depth_before(@ends(), slot)
        }
    } else {
      other <= slot
        and depth == depth_before(@ends(), slot + 1) - depth_before(@ends(), other + 1)
        and every passed in other + 1..=slot {
          depth_before(@ends(), passed) > depth_before(@ends(), slot + 1)
        }
    }

    match @at(other) {
      :opening => depth += 1
      :closing => depth -= 1
      :empty | :tied(_) => {}
    }

    if depth == 0 { return other }
    other += step
  }
}
