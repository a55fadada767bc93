// Pieces of string never cross, so matching a frontier's brackets finds each piece's other end.
// Here `mates` says where each bracket's other end really is, which the sweep doesn't store.
import ../frontier { End, PairIndex, are_partners, depth_before, slot_count }
import ../grid { max_side }
import ./model { after_cell, first_slot, is_allowed, is_bracket, last_end, on_next_row, partner }

pub spec fn is_paired(ends: [End], mates: [Int]) -> Bool {
  ends.size == slot_count and mates.size == slot_count and every slot in 0..slot_count {
    if is_bracket(ends[slot]) {
      mate = mates[slot]
      0 <= mate < slot_count
        and mate != slot
        and mates[mate] == slot
        and is_bracket(ends[mate])
        and (ends[slot] is :opening) == (slot < mate)
    }
  }
}

// Whether each bracket has a mate, and no two pieces cross.
pub spec fn is_nested(ends: [End], mates: [Int]) -> Bool {
  is_paired(ends, mates) and every a in 0..slot_count {
    every b in 0..slot_count {
      if is_bracket(ends[a]) and is_bracket(ends[b]) { not (a < b < mates[a] < mates[b]) }
    }
  }
}

// A run of slots that holds only whole pieces closes all that it opens, and never closes more.
proof fn whole_pieces_balance(ends: [End], mates: [Int], start: Int, stop: Int) {
  require is_nested(ends, mates), 0 <= start <= stop <= slot_count
  require every slot in start..stop {
    if is_bracket(ends[slot]) { start <= mates[slot] < stop }
  }

  decreases stop - start
  claim depth_before(ends, stop) == depth_before(ends, start)
  claim every slot in start..=stop { depth_before(ends, slot) >= depth_before(ends, start) }

  if start == stop { return }
  if is_bracket(ends[start]) {
    whole_pieces_balance(ends, mates, start + 1, mates[start])
    whole_pieces_balance(ends, mates, mates[start] + 1, stop)
  } else {
    whole_pieces_balance(ends, mates, start + 1, stop)
  }
}

pub proof fn partner_is_mate(ends: [End], mates: [Int], slot: Int) {
  require is_nested(ends, mates), 0 <= slot < slot_count
  claim if is_bracket(ends[slot]) { partner(ends, slot) == mates[slot] }

  if is_bracket(ends[slot]) {
    (left, right) = (min(slot, mates[slot]), max(slot, mates[slot]))
    whole_pieces_balance(ends, mates, left + 1, right)
  }
}

pub spec fn joining(mates: [Int], a: Int, b: Int) -> [Int] {
  claim result.size == mates.size

  if 0 <= a < mates.size and 0 <= b < mates.size {
    mates.with_item_at(a, b).with_item_at(b, a)
  } else {
    mates
  }
}

// The mates once the sweep has passed a cell.
pub spec fn mates_after_cell(
  ends: [End],
  mates: [Int],
  column: Int,
  anchor: PairIndex?,
  down: Bool,
  right: Bool,
) -> [Int] {
  require 0 <= column < max_side, ends.size == slot_count, mates.size == slot_count
  claim result.size == slot_count

  first = first_slot(ends, column)
  if down and right { return joining(mates, column, column + 1) }
  if not is_bracket(ends[first]) or not is_bracket(last_end(ends, column, anchor)) { return mates }
  joining(
    mates,
    mates[first],
    if down { column } else if right { column + 1 } else { mates[column + 1] },
  )
}

pub proof fn cell_keeps_nesting(
  ends: [End],
  mates: [Int],
  column: Int,
  anchor: PairIndex?,
  down: Bool,
  right: Bool,
) {
  require is_nested(ends, mates), 0 <= column < max_side
  require is_allowed(ends, column, anchor, down, right)
  claim is_nested(
    after_cell(ends, column, anchor, down, right),
    mates_after_cell(ends, mates, column, anchor, down, right),
  )

  partner_is_mate(ends, mates, column)
  partner_is_mate(ends, mates, column + 1)
}

pub spec fn mates_on_next_row(mates: [Int]) -> [Int] {
  require mates.size == slot_count
  claim result.size == slot_count
  claim every slot in 1..slot_count { result[slot] == mates[slot - 1] + 1 }

  [0] + mates[..max_side].map(mate => mate + 1)
}

pub proof fn next_row_keeps_nesting(ends: [End], mates: [Int]) {
  require is_nested(ends, mates), ends[max_side] is :empty
  claim is_nested(on_next_row(ends), mates_on_next_row(mates))
}
