// Ties the sweep's tally to the model. At every cell, the partial routings in the tally have as
// many ways to finish as the whole grid has.
part of sweep

// The sweep moves a frontier on to a new row as it reaches that row's first cell.
spec fn ways_from(frontier: Frontier, side: Side, anchors: Anchors, row: Int, column: Int) -> Int {
  opaque

  require row >= 0, column >= 0

  ends = if column == 0 { model.on_next_row(frontier.ends()) } else { frontier.ends() }
  model.ways(side, anchors, row, column, ends)
}

spec fn ways_after(successor: Frontier?, side: Side, anchors: Anchors, cell: Cell) -> Int {
  after = successor else return 0
  ways_from(after, side, anchors, cell.row, cell.column + 1)
}

spec fn ways_left(
  tally: [MapEntry<Frontier, i128>],
  side: Side,
  anchors: Anchors,
  row: Int,
  column: Int,
) -> Int {
  require row >= 0, column >= 0

  tally.sum(entry => entry.value * ways_from(entry.key, side, anchors, row, column))
}

proof fn at_end_of_row(tally: [MapEntry<Frontier, i128>], side: Side, anchors: Anchors, row: Int) {
  require 0 <= row < side
  claim ways_left(tally, side, anchors, row, side) == ways_left(tally, side, anchors, row + 1, 0)
}

proof fn at_end_of_grid(tally: Tally, side: Side, anchors: Anchors) {
  claim ways_left(tally.entry_list(), side, anchors, side, 0)
    == (tally.get(Frontier.blank()) else 0)
}
