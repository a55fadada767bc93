// Counts the ways to join pairs, by sweeping the grid a cell at a time in reading order. Partial
// routings that leave the same loose ends can be finished in the same ways, so the sweep keeps only
// a count for each frontier.
//
// When the sweep reaches a cell in column c, slot c is the cell's left side and slot c + 1 is its
// top. When it has passed the cell, those slots are its bottom and its right side.
import ./frontier { End, Frontier, PairIndex, Slot, max_pairs }
import ./grid { Cell, Pair, Side }

// An Int isn't enough: one pair in opposite corners of the largest grid has 4 * 10^19 routings.
type Tally = Map<Frontier, i128>

// Returns the number of ways to join every pair with strings that share no cell. Routings that
// leave cells empty count too.
pub fn count_routings(side: Side, pairs: [Pair]) -> i128 {
  require pairs.size <= max_pairs
  require pairs.all(pair => pair.kite.is_inside(side) and pair.flyer.is_inside(side))

  var anchors = Map<Cell, PairIndex>()
  for index, pair in pairs {
    anchors[pair.kite] = index
    anchors[pair.flyer] = index
  }

  if anchors.size != 2 * pairs.size { panic("two kites or flyers share a cell") }

  var tally: Tally = Map.of_pairs([(Frontier.blank(), 1)])
  for row in 0..side {
    for column in 0..side {
      cell = Cell { row, column }
      tally = pass_cell(tally, side, cell, anchors.get(cell))
    }
  }

  tally.get(Frontier.blank()) else 0
}

// Extends every partial routing in each way that it can use `cell`. `anchor` is the pair whose kite
// or flyer is there, if any.
fn pass_cell(tally: Tally, side: Side, cell: Cell, anchor: PairIndex?) -> Tally {
  first = cell.column
  second = cell.column + 1
  can_go_down = cell.row + 1 < side
  can_go_right = cell.column + 1 < side

  var next = Tally()
  for previous, count in tally {
    before = if cell.column == 0 { previous.on_next_row() } else { previous }
    cleared = before.replacing(first, :empty).replacing(second, :empty)
    match arrivals(before, first, anchor) {
      :nothing => {
        // The cell stays empty, or a new piece of string turns a corner in it.
        next.get_or_insert(cleared, 0) += count
        if can_go_down and can_go_right {
          corner = cleared.replacing(first, :opening).replacing(second, :closing)
          next.get_or_insert(corner, 0) += count
        }
      }
      :one(end) => {
        if can_go_down {
          next.get_or_insert(cleared.replacing(first, end), 0) += count
        }

        if can_go_right {
          next.get_or_insert(cleared.replacing(second, end), 0) += count
        }
      }
      :two(a, b) => if knot(cleared, a, b) is some(after) { next.get_or_insert(after, 0) += count }
      :three => {}
    }
  }

  next
}

// Where a piece of string that reaches the cell has its other end.
type FarEnd = on_frontier(Slot) | at_anchor(PairIndex)

// The pieces of string that reach a cell. A kite or a flyer in the cell counts as one.
type Arrivals = nothing | one(End) | two(FarEnd, FarEnd) | three

fn arrivals(before: Frontier, left_slot: Slot, anchor: PairIndex?) -> Arrivals {
  top_slot = left_slot + 1
  match (far_end(before, left_slot), far_end(before, top_slot), anchor) {
    (none, none, none) => :nothing
    (some(_), none, none) => :one(before.at(left_slot))
    (none, some(_), none) => :one(before.at(top_slot))
    (none, none, some(pair)) => :one(:tied(pair))
    (some(left), some(top), none) => :two(left, top)
    (some(left), none, some(pair)) => :two(left, :at_anchor(pair))
    (none, some(top), some(pair)) => :two(top, :at_anchor(pair))
    (some(_), some(_), some(_)) => :three
  }
}

fn far_end(before: Frontier, slot: Slot) -> FarEnd? {
  match before.at(slot) {
    :empty => none
    :opening | :closing => :on_frontier(before.partner(slot))
    :tied(pair) => :at_anchor(pair)
  }
}

// Ties two pieces together in a cell, so that their far ends now belong together. `cleared` is the
// frontier without the ends that meet there. Returns none if that would join different pairs or
// close a loop.
fn knot(cleared: Frontier, a: FarEnd, b: FarEnd) -> Frontier? {
  match (a, b) {
    (:at_anchor(pair), :at_anchor(other)) => if pair == other { cleared } else { none }
    (:at_anchor(pair), :on_frontier(slot)) | (:on_frontier(slot), :at_anchor(pair)) =>
      cleared.replacing(slot, :tied(pair))
    (:on_frontier(slot), :on_frontier(other)) => {
      // If the far end was cleared too, then both ends of one piece meet in this cell.
      if cleared.at(slot) is :empty { return none }
      cleared.replacing(min(slot, other), :opening).replacing(max(slot, other), :closing)
    }
  }
}
