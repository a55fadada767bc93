// Counts the ways to join pairs, by sweeping the grid a cell at a time in reading order. Partial
// routings that leave the same loose ends can be finished in the same ways, so the sweep keeps only
// a count for each frontier.
//
// When the sweep reaches a cell in column c, slot c is the cell's left side and slot c + 1 is its
// top. When it has passed the cell, those slots are its bottom and its right side.
part proofs/tally

import ./frontier { End, Frontier, PairIndex, Slot, max_pairs }
import ./grid { Cell, Pair, Side }
import ./proofs/links
import ./proofs/model
import ./proofs/runs
import ./puzzle { KiteString }
import ./routing { is_routing }

// An Int isn't enough: one pair in opposite corners of the largest grid has 4 * 10^19 routings.
type Tally = Map<Frontier, i128>

// The pair whose kite or flyer is in each cell that has one.
pub type Anchors = Map<Cell, PairIndex>

// Returns the number of ways to join every pair with strings that share no cell. Routings that
// leave cells empty count too.
pub fn count_routings(side: Side, pairs: [Pair]) -> i128 {
  require pairs.size <= max_pairs
  require pairs.all(pair => pair.kite.is_inside(side) and pair.flyer.is_inside(side))
  require pairs.all(pair => pair.kite != pair.flyer)
  claim result == model.ways(side, anchors_of(pairs), 0, 0, Frontier.blank().ends())

  // The count is at least 1 if there's a routing, and at least 2 if there's another.
  claim every a: List<KiteString> {
    every b: List<KiteString> {
      if is_routing(side, pairs, a) and is_routing(side, pairs, b) {
        result >= if a == b { 1 } else { 2 }
      }
    }
  } by {
    if is_routing(side, pairs, a) and is_routing(side, pairs, b) {
      runs.every_routing_is_counted(side, pairs, anchors_of(pairs), Frontier.blank().ends(), a, b)
    }
  }

  anchors = anchors_of(pairs)
  if anchors.size != 2 * pairs.size { panic("two kites or flyers share a cell") }

  var tally: Tally = Map.of_pairs([(Frontier.blank(), 1)])
  spec total = model.ways(side, anchors, 0, 0, Frontier.blank().ends())
  for row in 0..side {
    invariant ways_left(tally.entry_list(), side, anchors, row, 0) == total

    for column in 0..side {
      invariant ways_left(tally.entry_list(), side, anchors, row, column) == total

      tally = pass_cell(tally, side, anchors, Cell { row, column })
    }

    proof at_end_of_row(tally.entry_list(), side, anchors, row)
  }

  proof at_end_of_grid(tally, side, anchors)
  tally.get(Frontier.blank()) else 0
}

fn anchors_of(pairs: [Pair]) -> Anchors {
  require pairs.size <= max_pairs
  claim every cell: Cell { links.is_anchor(pairs, cell, result.get(cell)) }

  var anchors = Anchors()
  for index, pair in pairs {
    anchors[pair.kite] = index
    anchors[pair.flyer] = index
  }

  anchors
}

// Extends every partial routing in each way that it can use `cell`.
fn pass_cell(tally: Tally, side: Side, anchors: Anchors, cell: Cell) -> Tally {
  proved require cell.is_inside(side)

  // No way to finish the grid is lost or gained.
  spec total = ways_left(tally.entry_list(), side, anchors, cell.row, cell.column)
  claim ways_left(result.entry_list(), side, anchors, cell.row, cell.column + 1) == total

  anchor = anchors.get(cell)
  var next = Tally()
  for previous, count in tally {
    invariant ways_left(next.entry_list(), side, anchors, cell.row, cell.column + 1)
        + ways_left(_rest.entry_list(), side, anchors, cell.row, cell.column)
      == total

    before = if cell.column == 0 { previous.on_next_row() } else { previous }
    (first, second) = successors(before, side, cell, anchor)
    prove count * ways_from(previous, side, anchors, cell.row, cell.column)
      == count * ways_after(first, side, anchors, cell)
        + count * ways_after(second, side, anchors, cell)

    add(edit next, first, count)
    add(edit next, second, count)
  }

  next
}

// Adds `count` partial routings to those that leave this frontier, if there is one.
fn add(edit tally: Tally, successor: Frontier?, count: i128) {
  claim every side: Side {
    every anchors: Anchors {
      every cell: Cell {
        ways_left(tally.entry_list(), side, anchors, cell.row, cell.column + 1)
          == ways_left((old tally).entry_list(), side, anchors, cell.row, cell.column + 1)
            + count * ways_after(successor, side, anchors, cell)
      }
    }
  }

  if successor is some(after) { tally.get_or_insert(after, 0) += count }
}

// Returns the frontiers that `before` can become as it passes `cell`. There are at most two.
// `anchor` is the pair whose kite or flyer is there, if any.
fn successors(
  before: Frontier,
  side: Side,
  cell: Cell,
  anchor: PairIndex?,
) -> (Frontier?, Frontier?) {
  proved require cell.is_inside(side)
  claim every anchors: Anchors {
    if anchors.get(cell) == anchor {
      model.ways(side, anchors, cell.row, cell.column, before.ends())
        == ways_after(result.0, side, anchors, cell) + ways_after(result.1, side, anchors, cell)
    }
  }

  bottom = cell.column
  right = cell.column + 1
  can_go_down = cell.row + 1 < side
  can_go_right = cell.column + 1 < side
  cleared = before.replacing(bottom, :empty).replacing(right, :empty)
  match arrivals(before, cell.column, anchor) {
    :nothing => {
      // The cell stays empty, or a new piece of string turns a corner in it.
      corner = cleared.replacing(bottom, :opening).replacing(right, :closing)
      (cleared, if can_go_down and can_go_right { corner } else { none })
    }
    :one(end) => (
      if can_go_down { cleared.replacing(bottom, end) } else { none },
      if can_go_right { cleared.replacing(right, end) } else { none },
    )
    :two(a, b) => {
      knotted = knot(cleared, a, b)

      // The model refuses the same knots.
      prove (knotted is not none)
        == model.is_allowed(before.ends(), cell.column, anchor, false, false)

      // It ties the others in the same way.
      prove if knotted is some(after) {
        after.ends() == model.after_cell(before.ends(), cell.column, anchor, false, false)
      }

      (knotted, none)
    }
    :three => (none, none)
  }
}

// Where a piece of string that reaches the cell has its other end.
type FarEnd = on_frontier(Slot) | at_anchor(PairIndex)

// The pieces of string that reach a cell. A kite or a flyer in the cell counts as one.
type Arrivals = nothing | one(End) | two(FarEnd, FarEnd) | three

fn arrivals(before: Frontier, left_slot: Slot, anchor: PairIndex?) -> Arrivals {
  top_slot = left_slot + 1
  match (far_end(before, left_slot), far_end(before, top_slot), anchor) {
    (none, none, none) => :nothing
    (some(_), none, none) => :one(before.at(left_slot))
    (none, some(_), none) => :one(before.at(top_slot))
    (none, none, some(pair)) => :one(:tied(pair))
    (some(left), some(top), none) => :two(left, top)
    (some(left), none, some(pair)) => :two(left, :at_anchor(pair))
    (none, some(top), some(pair)) => :two(top, :at_anchor(pair))
    (some(_), some(_), some(_)) => :three
  }
}

fn far_end(before: Frontier, slot: Slot) -> FarEnd? {
  claim if result is some(:on_frontier(other)) {
    other == model.partner(before.ends(), slot)
      and other != slot
      and model.is_bracket(before.at(other))
  }

  match before.at(slot) {
    :empty => none
    :opening | :closing => :on_frontier(before.partner(slot))
    :tied(pair) => :at_anchor(pair)
  }
}

// Ties two pieces together in a cell, so that their far ends now belong together. `cleared` is the
// frontier without the ends that meet there. Returns none if that would join different pairs or
// close a loop.
fn knot(cleared: Frontier, a: FarEnd, b: FarEnd) -> Frontier? {
  match (a, b) {
    (:at_anchor(pair), :at_anchor(other)) => if pair == other { cleared } else { none }
    (:at_anchor(pair), :on_frontier(slot)) | (:on_frontier(slot), :at_anchor(pair)) =>
      cleared.replacing(slot, :tied(pair))
    (:on_frontier(slot), :on_frontier(other)) => {
      // If the far end was cleared too, then both ends of one piece meet in this cell.
      if cleared.at(slot) is :empty { return none }
      cleared.replacing(min(slot, other), :opening).replacing(max(slot, other), :closing)
    }
  }
}
