// What a frontier says about the strings of a real routing, and why the sweep never refuses the
// next cell of one. The sweep's ends are compared with `crossings`, which has an item for each
// slot.
import ../frontier { End, PairIndex, slot_count }
import ../grid { max_side }
import ./brackets { is_nested, mates_after_cell, mates_on_next_row }
import ./model { after_cell, is_allowed, is_bracket, on_next_row, one_if }

// A pair's string, where it crosses a side of a cell. `behind` and `ahead` say how far along the
// string the two cells are: the one that the sweep passes first, and the other.
pub spec data Crossing { pair: Int, behind: Int, ahead: Int }

// Whether a string comes in behind the frontier at `entry`, and goes out again later at `exit`.
// That order is why a piece's two ends can't meet in a cell.
spec fn is_piece(entry: Crossing, exit: Crossing) -> Bool {
  entry.pair == exit.pair and entry.ahead < entry.behind <= exit.behind < exit.ahead
}

spec fn fits(end: End, crossing: Crossing?, at_mate: Crossing?) -> Bool {
  match end {
    :empty => crossing is none
    :tied(pair) => crossing is some(here) and here.pair == pair
    :opening | :closing => crossing is some(here)
      and at_mate is some(there)
      and (is_piece(here, there) or is_piece(there, here))
  }
}

// Whether the ends are those that the strings leave on the frontier.
pub spec fn describes(ends: [End], mates: [Int], crossings: [Crossing?]) -> Bool {
  is_nested(ends, mates) and crossings.size == slot_count and every slot in 0..slot_count {
    fits(
      ends[slot],
      crossings[slot],
      crossings[if is_bracket(ends[slot]) { mates[slot] } else { slot }],
    )
  }
}

// The strings that cross the four sides of a cell.
pub spec data Sides { left: Crossing?, top: Crossing?, bottom: Crossing?, right: Crossing? }

// Whether a side leads from the cell at `index` of a pair's string to the one before or after it.
spec fn leads_on(crossing: Crossing?, pair: Int, index: Int, is_passed: Bool) -> Bool {
  step = crossing else return true
  (here, there) = if is_passed { (step.ahead, step.behind) } else { (step.behind, step.ahead) }
  step.pair == pair and here == index and (there == index - 1 or there == index + 1)
}

spec fn leads_to(sides: Sides, index: Int) -> Int {
  one_if(sides.left is some(step) and step.behind == index)
    + one_if(sides.top is some(step) and step.behind == index)
    + one_if(sides.bottom is some(step) and step.ahead == index)
    + one_if(sides.right is some(step) and step.ahead == index)
}

// Whether these are the sides of an empty cell, or of the one at `index` of a pair's string. That
// has one way back and one way on, and a kite or a flyer stands in for one of them.
pub spec fn is_one_string(sides: Sides, anchor: PairIndex?, pair: Int, index: Int) -> Bool {
  (back, on) = (leads_to(sides, index - 1), leads_to(sides, index + 1))
  leads_on(sides.left, pair, index, true)
    and leads_on(sides.top, pair, index, true)
    and leads_on(sides.bottom, pair, index, false)
    and leads_on(sides.right, pair, index, false)
    and if anchor is some(own) { own == pair and back + on == 1 } else { back == on and on <= 1 }
}

pub proof fn cell_keeps_description(
  ends: [End],
  mates: [Int],
  crossings: [Crossing?],
  column: Int,
  anchor: PairIndex?,
  sides: Sides,
  pair: Int,
  index: Int,
) {
  spec down = sides.bottom is not none
  spec right = sides.right is not none

  require describes(ends, mates, crossings), 0 <= column < max_side
  require sides.left == crossings[column], sides.top == crossings[column + 1]
  require is_one_string(sides, anchor, pair, index)

  claim is_allowed(ends, column, anchor, down, right)
  claim describes(
    after_cell(ends, column, anchor, down, right),
    mates_after_cell(ends, mates, column, anchor, down, right),
    crossings.with_item_at(column, sides.bottom).with_item_at(column + 1, sides.right),
  )

  brackets.partner_is_mate(ends, mates, column)
  brackets.partner_is_mate(ends, mates, column + 1)
  brackets.cell_keeps_nesting(ends, mates, column, anchor, down, right)
}

pub proof fn next_row_keeps_description(
  ends: [End],
  mates: [Int],
  crossings: [Crossing?],
  moved: [Crossing?],
) {
  require describes(ends, mates, crossings), crossings[max_side] is none
  require moved.size == slot_count, moved[0] is none
  require every slot in 1..slot_count { moved[slot] == crossings[slot - 1] }
  claim describes(on_next_row(ends), mates_on_next_row(mates), moved)

  // Each end moves along with its crossing and its mate.
  brackets.next_row_keeps_nesting(ends, mates)
}
