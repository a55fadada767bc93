// Follows a routing through the model, from the first cell to the last. Each routing is one of the
// model's ways, and two that differ somewhere part company there, so they count as two.
import ../frontier { End, is_blank, slot_count }
import ../grid { Cell, Pair, Side }
import ../puzzle { KiteString }
import ../routing { is_routing }
import ../sweep { Anchors }
import ./brackets { mates_after_cell, mates_on_next_row }
import ./crossings { Crossing, describes }
import ./links { Place, agree_at, below, right_of }
import ./model { after_cell, on_next_row, ways, ways_leaving }

// Whether `strings` is a routing of the pairs that `anchors` marks.
pub spec fn solves(side: Side, pairs: [Pair], anchors: Anchors, strings: [KiteString]) -> Bool {
  is_routing(side, pairs, strings)
    and (every pair in pairs { pair.kite != pair.flyer })
    and every cell: Cell { links.is_anchor(pairs, cell, anchors.get(cell)) }
}

spec fn crossing_at(strings: [KiteString], row: Int, column: Int, slot: Int) -> Crossing? {
  if slot < column { return below(strings, row, slot) }
  if slot == column {
    right_of(strings, row, column - 1)
  } else {
    below(strings, row - 1, slot - 1)
  }
}

// What crosses each slot of the frontier, as the sweep reaches a cell.
spec fn crossings_at(strings: [KiteString], row: Int, column: Int) -> [Crossing?] {
  opaque

  claim result.size == slot_count
  claim every slot in 0..slot_count { result[slot] == crossing_at(strings, row, column, slot) }

  range_list(0, slot_count).map(slot => crossing_at(strings, row, column, slot))
}

// Where the model has got to, as it follows one routing.
spec type Run { row: Int, column: Int, ends: List<End>, mates: List<Int> }
  claim @row >= 0 and @column >= 0 and @ends.size == slot_count and @mates.size == slot_count

spec fn Run.follows(self, side: Side, strings: [KiteString]) -> Bool {
  (@row < side and @column <= side or @row == side and @column == 0)
    and describes(@ends, @mates, crossings_at(strings, @row, @column))
}

spec fn Run.ways_left(self, side: Side, anchors: Anchors) -> Int {
  ways(side, anchors, @row, @column, @ends)
}

// Passes a cell as the routing does, or moves on to the next row.
spec fn Run.next(self, side: Side, anchors: Anchors, strings: [KiteString]) -> Run {
  require @row < side

  if @column >= side {
    return Run {
      row: @row + 1,
      column: 0,
      ends: on_next_row(@ends),
      mates: mates_on_next_row(@mates),
    }
  }

  anchor = anchors.get(Cell { row: @row, column: @column })
  down = below(strings, @row, @column) is not none
  right = right_of(strings, @row, @column) is not none
  Run {
    row: @row,
    column: @column + 1,
    ends: after_cell(@ends, @column, anchor, down, right),
    mates: mates_after_cell(@ends, @mates, @column, anchor, down, right),
  }
}

proof fn nothing_is_off_the_grid(side: Side, pairs: [Pair], strings: [KiteString]) {
  require is_routing(side, pairs, strings)
  claim every row in -1..=slot_count {
    every column in -1..=slot_count {
      0 <= row < side and 0 <= column < side or links.place_of(strings, row, column) is none
    }
  }
}

proof fn next_still_follows(
  side: Side,
  pairs: [Pair],
  anchors: Anchors,
  strings: [KiteString],
  run: Run,
) {
  spec next = run.next(side, anchors, strings)
  spec down = below(strings, run.row, run.column) is not none
  spec right = right_of(strings, run.row, run.column) is not none

  require solves(side, pairs, anchors, strings), run.follows(side, strings), run.row < side

  claim next.follows(side, strings)
  claim next.ways_left(side, anchors)
    == if run.column == side {
      run.ways_left(side, anchors)
    } else {
      ways_leaving(side, anchors, run.row, run.column, run.ends, down, right)
    }

  nothing_is_off_the_grid(side, pairs, strings)
  before = crossings_at(strings, run.row, run.column)
  after = crossings_at(strings, next.row, next.column)
  if run.column == side {
    crossings.next_row_keeps_description(run.ends, run.mates, before, after)
    return
  }

  cell = Cell { row: run.row, column: run.column }
  sides = links.sides_of(strings, run.row, run.column)
  place = links.place_of(strings, run.row, run.column) else Place { pair: 0, index: 0 }
  links.cell_has_one_string(side, pairs, strings, cell, anchors.get(cell))
  crossings.cell_keeps_description(
    run.ends,
    run.mates,
    before,
    run.column,
    anchors.get(cell),
    sides,
    place.pair,
    place.index,
  )
  prove after
    == before.with_item_at(run.column, sides.bottom).with_item_at(run.column + 1, sides.right)
}

proof fn run_finishes(
  side: Side,
  pairs: [Pair],
  anchors: Anchors,
  strings: [KiteString],
  run: Run,
) {
  require solves(side, pairs, anchors, strings), run.follows(side, strings)
  decreases (side - run.row, side - run.column)
  claim run.ways_left(side, anchors) >= 1

  if run.row == side {
    // No string crosses the grid's bottom edge.
    nothing_is_off_the_grid(side, pairs, strings)

    // So the model accepts these ends.
    prove is_blank(run.ends)
  } else {
    next_still_follows(side, pairs, anchors, strings, run)
    run_finishes(side, pairs, anchors, strings, run.next(side, anchors, strings))
  }
}

// Two runs have had the same ends so far, and their routings differ at `fork`, which is yet to
// come.
proof fn runs_part(
  side: Side,
  pairs: [Pair],
  anchors: Anchors,
  a: [KiteString],
  b: [KiteString],
  run_a: Run,
  run_b: Run,
  fork: Cell,
) {
  require solves(side, pairs, anchors, a), run_a.follows(side, a)
  require solves(side, pairs, anchors, b), run_b.follows(side, b)
  require run_a.row == run_b.row, run_a.column == run_b.column, run_a.ends == run_b.ends
  require fork.is_inside(side), not agree_at(a, b, fork.row, fork.column)
  require run_a.row < fork.row or run_a.row == fork.row and run_a.column <= fork.column
  decreases (side - run_a.row, side - run_a.column)
  claim run_a.ways_left(side, anchors) >= 2

  (next_a, next_b) = (run_a.next(side, anchors, a), run_b.next(side, anchors, b))
  next_still_follows(side, pairs, anchors, a, run_a)
  next_still_follows(side, pairs, anchors, b, run_b)
  if run_a.column == side or agree_at(a, b, run_a.row, run_a.column) {
    runs_part(side, pairs, anchors, a, b, next_a, next_b, fork)
  } else {
    run_finishes(side, pairs, anchors, a, next_a)
    run_finishes(side, pairs, anchors, b, next_b)
  }
}

pub proof fn every_routing_is_counted(
  side: Side,
  pairs: [Pair],
  anchors: Anchors,
  blank: [End],
  a: [KiteString],
  b: [KiteString],
) {
  require solves(side, pairs, anchors, a), solves(side, pairs, anchors, b)
  require blank.size == slot_count, is_blank(blank)
  claim ways(side, anchors, 0, 0, blank) >= if a == b { 1 } else { 2 }

  start = Run { row: 0, column: 0, ends: blank, mates: range_list(0, slot_count) }

  // No string crosses the grid's top edge, so a blank frontier describes any routing.
  nothing_is_off_the_grid(side, pairs, a)
  run_finishes(side, pairs, anchors, a, start)
  prove every row in 0..side {
    every column in 0..side {
      agree_at(a, b, row, column) or start.ways_left(side, anchors) >= 2
    }
  } by {
    if not agree_at(a, b, row, column) {
      runs_part(side, pairs, anchors, a, b, start, start, Cell { row, column })
    }
  }

  if links.agree(side, a, b) { links.sides_decide_routing(side, pairs, a, b) }
}
