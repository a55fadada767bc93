// Counts the ways to join pairs, by sweeping the grid a cell at a time in reading order. Partial
// routings that leave the same loose ends can be finished in the same ways, so the sweep keeps only
// a count for each frontier.
//
// When the sweep reaches a cell in column c, slot c is the cell's left side and slot c + 1 is its
// top. When it has passed the cell, those slots are its bottom and its right side.
import ./frontier { End, Frontier, PairIndex, Slot, max_pairs }
import ./grid { Cell, Pair, Side }

// An Int isn't enough: one pair in opposite corners of the largest grid has 4 * 10^19 routings.
type Tally = Map<Frontier, i128>

// The pair whose kite or flyer is in each cell that has one.
type Anchors = Map<Cell, PairIndex>

// Returns the number of ways to join every pair with strings that share no cell. Routings that
// leave cells empty count too.
pub fn count_routings(side: Side, pairs: [Pair]) -> i128 {
  require pairs.size <= max_pairs
  require pairs.all(pair => pair.kite.is_inside(side) and pair.flyer.is_inside(side))

  anchors = anchors_of(pairs)
  if anchors.size != 2 * pairs.size { panic("two kites or flyers share a cell") }

  var tally: Tally = Map.of_pairs([(Frontier.blank(), 1)])
  for row in 0..side {
    for column in 0..side {
      tally = pass_cell(tally, side, anchors, Cell { row, column })
    }
  }

  tally.get(Frontier.blank()) else 0
}

fn anchors_of(pairs: [Pair]) -> Anchors {
  require pairs.size <= max_pairs

  var anchors = Anchors()
  for index, pair in pairs {
    anchors[pair.kite] = index
    anchors[pair.flyer] = index
  }

  anchors
}

// Extends every partial routing in each way that it can use `cell`.
fn pass_cell(tally: Tally, side: Side, anchors: Anchors, cell: Cell) -> Tally {
  anchor = anchors.get(cell)
  var next = Tally()
  for previous, count in tally {
    before = if cell.column == 0 { previous.on_next_row() } else { previous }
    (first, second) = successors(before, side, cell, anchor)
    if first is some(after) { next.get_or_insert(after, 0) += count }
    if second is some(after) { next.get_or_insert(after, 0) += count }
  }

  next
}

// Returns the frontiers that `before` can become as it passes `cell`. There are at most two.
fn successors(
  before: Frontier,
  side: Side,
  cell: Cell,
  anchor: PairIndex?,
) -> (Frontier?, Frontier?) {
  bottom = cell.column
  right = cell.column + 1
  can_go_down = cell.row + 1 < side
  can_go_right = cell.column + 1 < side
  cleared = before.replacing(bottom, :empty).replacing(right, :empty)
  match arrivals(before, cell.column, anchor) {
    :nothing => {
      // The cell stays empty, or a new piece of string turns a corner in it.
      corner = cleared.replacing(bottom, :opening).replacing(right, :closing)
      (cleared, if can_go_down and can_go_right { corner } else { none })
    }
    :one(end) => (
      if can_go_down { cleared.replacing(bottom, end) } else { none },
      if can_go_right { cleared.replacing(right, end) } else { none },
    )
    :two(a, b) => (knot(cleared, a, b), none)
    :three => (none, none)
  }
}

// Where a piece of string that reaches the cell has its other end.
type FarEnd = on_frontier(Slot) | at_anchor(PairIndex)

// The pieces of string that reach a cell. A kite or a flyer in the cell counts as one.
type Arrivals = nothing | one(End) | two(FarEnd, FarEnd) | three

fn arrivals(before: Frontier, left_slot: Slot, anchor: PairIndex?) -> Arrivals {
  top_slot = left_slot + 1
  match (far_end(before, left_slot), far_end(before, top_slot), anchor) {
    (none, none, none) => :nothing
    (some(_), none, none) => :one(before.at(left_slot))
    (none, some(_), none) => :one(before.at(top_slot))
    (none, none, some(pair)) => :one(:tied(pair))
    (some(left), some(top), none) => :two(left, top)
    (some(left), none, some(pair)) => :two(left, :at_anchor(pair))
    (none, some(top), some(pair)) => :two(top, :at_anchor(pair))
    (some(_), some(_), some(_)) => :three
  }
}

fn far_end(before: Frontier, slot: Slot) -> FarEnd? {
  match before.at(slot) {
    :empty => none
    :opening | :closing => :on_frontier(before.partner(slot))
    :tied(pair) => :at_anchor(pair)
  }
}

// Ties two pieces together in a cell, so that their far ends now belong together. `cleared` is the
// frontier without the ends that meet there. Returns none if that would join different pairs or
// close a loop.
fn knot(cleared: Frontier, a: FarEnd, b: FarEnd) -> Frontier? {
  match (a, b) {
    (:at_anchor(pair), :at_anchor(other)) => if pair == other { cleared } else { none }
    (:at_anchor(pair), :on_frontier(slot)) | (:on_frontier(slot), :at_anchor(pair)) =>
      cleared.replacing(slot, :tied(pair))
    (:on_frontier(slot), :on_frontier(other)) => {
      // If the far end was cleared too, then both ends of one piece meet in this cell.
      if cleared.at(slot) is :empty { return none }
      cleared.replacing(min(slot, other), :opening).replacing(max(slot, other), :closing)
    }
  }
}
