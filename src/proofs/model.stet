// A plain model of the sweep. It tries each choice at each cell, one after another, on a list of
// ends. src/sweep.stet is proved to give its count.
import ../frontier { End, PairIndex, are_partners, is_blank, slot_count }
import ../grid { Cell, Side, max_side }
import ../sweep { Anchors }

// The number of ways to finish the grid from the cell at `row` and `column`.
pub spec fn ways(side: Side, anchors: Anchors, row: Int, column: Int, ends: [End]) -> Int {
  require row >= 0, column >= 0, ends.size == slot_count
  decreases (side - row, side - column, 1)
  claim result >= 0

  if row >= side {
    return if is_blank(ends) { 1 } else { 0 }
  }

  if column >= side { return ways(side, anchors, row + 1, 0, on_next_row(ends)) }

  ways_leaving(side, anchors, row, column, ends, false, false)
    + ways_leaving(side, anchors, row, column, ends, false, true)
    + ways_leaving(side, anchors, row, column, ends, true, false)
    + ways_leaving(side, anchors, row, column, ends, true, true)
}

// Those of the ways in which a string does or doesn't cross the cell's bottom, and its right side.
pub spec fn ways_leaving(
  side: Side,
  anchors: Anchors,
  row: Int,
  column: Int,
  ends: [End],
  down: Bool,
  right: Bool,
) -> Int {
  require 0 <= row < side, 0 <= column < side, ends.size == slot_count
  decreases (side - row, side - column, 0)
  claim result >= 0

  if down and row + 1 == side or right and column + 1 == side { return 0 }
  anchor = anchors.get(Cell { row, column })
  if not is_allowed(ends, column, anchor, down, right) { return 0 }
  ways(side, anchors, row, column + 1, after_cell(ends, column, anchor, down, right))
}

// The last slot is always empty here, and becomes the left edge of the next row.
pub spec fn on_next_row(ends: [End]) -> [End] {
  require ends.size == slot_count
  claim result.size == slot_count

  [ends[max_side]] + ends[..max_side]
}

pub spec fn is_bracket(end: End) -> Bool { end is :opening | :closing }

// The slot that holds the other end of a bracket's piece.
pub spec fn partner(ends: [End], slot: Int) -> Int {
  opaque

  require 0 <= slot < ends.size
  claim 0 <= result < ends.size
  claim every other in 0..ends.size {
    if are_partners(ends, slot, other) or are_partners(ends, other, slot) { result == other }
  }

  range_list(0, ends.size)
      .find_where(other => are_partners(ends, slot, other) or are_partners(ends, other, slot))
    else slot
}

pub spec fn one_if(condition: Bool) -> Int {
  if condition { 1 } else { 0 }
}

// Ends reach a cell from its left, its top and its own kite or flyer, in that order. This is the
// slot of the first.
pub spec fn first_slot(ends: [End], column: Int) -> Int {
  require 0 <= column < ends.size - 1

  if ends[column] is :empty { column + 1 } else { column }
}

// The last of the ends that reach a cell.
pub spec fn last_end(ends: [End], column: Int, anchor: PairIndex?) -> End {
  require 0 <= column < ends.size - 1

  if anchor is some(pair) { return :tied(pair) }
  if ends[column + 1] is :empty { ends[column] } else { ends[column + 1] }
}

pub spec fn arriving(ends: [End], column: Int, anchor: PairIndex?) -> Int {
  require 0 <= column < ends.size - 1

  one_if(ends[column] is not :empty)
    + one_if(ends[column + 1] is not :empty)
    + one_if(anchor is not none)
}

// A cell joins two ends or none. It can't join different pairs, or a piece to itself.
pub spec fn is_allowed(
  ends: [End],
  column: Int,
  anchor: PairIndex?,
  down: Bool,
  right: Bool,
) -> Bool {
  require 0 <= column < max_side, ends.size == slot_count

  count = arriving(ends, column, anchor) + one_if(down) + one_if(right)
  if down or right or count != 2 { return count == 0 or count == 2 }

  match (ends[first_slot(ends, column)], last_end(ends, column, anchor)) {
    (:tied(pair), :tied(other)) => pair == other
    (:tied(_), _) | (_, :tied(_)) => true
    else => partner(ends, column) != column + 1
  }
}

// The ends once the sweep has passed a cell.
pub spec fn after_cell(
  ends: [End],
  column: Int,
  anchor: PairIndex?,
  down: Bool,
  right: Bool,
) -> [End] {
  require 0 <= column < max_side, ends.size == slot_count
  claim result.size == slot_count

  cleared = ends.with_item_at(column, :empty).with_item_at(column + 1, :empty)
  last = last_end(ends, column, anchor)
  if down and right {
    return cleared.with_item_at(column, :opening).with_item_at(column + 1, :closing)
  }

  if down { return cleared.with_item_at(column, last) }
  if right { return cleared.with_item_at(column + 1, last) }

  first = first_slot(ends, column)
  (a, b) = (partner(ends, first), partner(ends, column + 1))
  match (is_bracket(ends[first]), is_bracket(last)) {
    (false, false) => cleared
    (true, false) => cleared.with_item_at(a, last)
    (false, true) => cleared.with_item_at(b, ends[first])
    (true, true) => cleared.with_item_at(min(a, b), :opening).with_item_at(max(a, b), :closing)
  }
}
