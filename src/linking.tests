// Counts routings on grids that are too large for backtracking. It decides for one side of a cell
// at a time whether a string crosses it. It has no frontier and no brackets, and goes down the
// columns.
import ./grid { Pair }

// What a partial routing has in a cell. Cells are numbered down each column.
type Use =
  | free
  | closed         // no more string may enter
  | piece_to(Int)  // one end of a piece, whose other end is in this cell
  | tied_to(Int)   // the end of what's tied to this pair's kite or flyer

pub fn count_routings(side: Int, pairs: [Pair]) -> i128 {
  var start = List.filled(side * side, Use.free)
  for index, pair in pairs {
    for cell in [pair.kite, pair.flyer] { start[cell.column * side + cell.row] = :tied_to(index) }
  }

  var counts: Map<List<Use>, i128> = Map.of_pairs([(start, 1)])
  for at in 0..side * side {
    if at % side + 1 < side { counts = with_or_without_link(counts, at, at + 1) }
    if at / side + 1 < side { counts = with_or_without_link(counts, at, at + side) }
    counts = closing(counts, at)
  }

  counts.values().sum()
}

fn with_or_without_link(counts: Map<List<Use>, i128>, a: Int, b: Int) -> Map<List<Use>, i128> {
  var next = copy counts
  for cells, count in counts {
    if linked(cells, a, b) is some(after) { next.get_or_insert(after, 0) += count }
  }

  next
}

// A free cell acts as a piece with both of its ends there.
fn far_end(cells: [Use], at: Int) -> Use {
  if cells[at] is :free { :piece_to(at) } else { cells[at] }
}

fn linked(cells: [Use], a: Int, b: Int) -> List<Use>? {
  (from_a, from_b) = (far_end(cells, a), far_end(cells, b))
  if from_a is :closed or from_b is :closed or from_a == :piece_to(b) { return none }
  if from_a is :tied_to(pair) and from_b is :tied_to(other) and pair != other { return none }

  var after = copy cells
  after[a] = :closed
  after[b] = :closed
  if from_a is :piece_to(end) { after[end] = from_b }
  if from_b is :piece_to(end) { after[end] = from_a }
  after
}

// Drops the partial routings that leave a loose end in a cell whose sides have all been decided.
fn closing(counts: Map<List<Use>, i128>, at: Int) -> Map<List<Use>, i128> {
  var next = Map<List<Use>, i128>()
  for cells, count in counts {
    if cells[at] is not :free | :closed { continue }
    var after = copy cells
    after[at] = :closed
    next.get_or_insert(after, 0) += count
  }

  next
}
