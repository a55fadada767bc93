// Proposes the answer to a puzzle. It covers the grid with short paths, and then joins and reroutes
// them until a few long strings are left. `Puzzle.check` decides whether the result is a puzzle.
//
// A seed has to make the same puzzle in every build. So this draws only with `below` and `float`,
// which are among the calls that `random` promises not to change between releases.
import random { Rng }
import ./grid { Cell, Side, are_neighbors }
import ./puzzle { KiteString, visits }

// A shorter string would be obvious at a glance.
const min_string_cells = 4

// Most moves are refused, so it takes this many to lose all trace of the first cover.
const moves_per_cell = 300

// Returns `string_count` long strings that cover the grid, or none if they got stuck.
pub fn weave(side: Side, string_count: Size, edit rng: Rng) -> List<KiteString>? {
  claim if result is some(strings) {
    strings.size == string_count and every string in strings { string.size >= min_string_cells }
  }

  var strings = short_paths(side, edit rng)
  for _ in 0..moves_per_cell * side * side { try_move(edit strings, string_count, edit rng) }

  if strings.size != string_count or strings.any(string => string.size < min_string_cells) {
    return none
  }

  strings
}

// Covers the grid with paths of two cells, and paths of one where two don't fit.
fn short_paths(side: Side, edit rng: Rng) -> List<KiteString> {
  var paths = List<KiteString>()
  var free = List.filled_by(side * side, at => Cell { row: at / side, column: at % side })
  while free.pop() is some(cell) {
    neighbors = free.filter(other => are_neighbors(cell, other))
    if neighbors.is_empty() {
      paths.push([cell])
    } else {
      partner = neighbors[rng.below(neighbors.size)]
      free.retain(other => other != partner)
      paths.push([cell, partner])
    }
  }

  paths
}

// Has one end of a random string reach into a neighboring cell, and take over part of the string
// that's there, if that's allowed.
fn try_move(edit strings: List<KiteString>, string_count: Size, edit rng: Rng) {
  require strings.size > 0

  // No move loses a cell, or uses one twice.
  claim every cell: Cell { visits(strings, cell) == visits(old strings, cell) }

  taker = rng.below(strings.size)
  if flips_heads(edit rng) { turn_around(edit strings, taker) }
  target = random_neighbor(strings[taker][strings[taker].size - 1], edit rng) else return

  // No string has the target if it's beyond the grid's edge.
  giver = strings.find_where(string => string.has(target)) else return
  if giver == taker { return }
  if flips_heads(edit rng) { turn_around(edit strings, giver) }
  cut = strings[giver].find(target) else panic("the giver has the target")

  // Once there are few enough strings, none may vanish, or be cut to a stub by a longer one.
  if strings.size <= string_count and cut < min(min_string_cells, strings[taker].size) { return }
  if would_touch_itself(strings[taker], strings[giver][cut..]) { return }

  hand_over(edit strings, taker, giver, cut)
}

fn flips_heads(edit rng: Rng) -> Bool { rng.float() < 0.5 }

fn random_neighbor(cell: Cell, edit rng: Rng) -> Cell? {
  (down, right) = [(-1, 0), (1, 0), (0, -1), (0, 1)][rng.below(4)]
  Cell {
    row: try grid.Coordinate.of(cell.row + down),
    column: try grid.Coordinate.of(cell.column + right),
  }
}

// Whether `head` followed by `tail` would run alongside itself. Such a string has a shortcut, which
// is a second routing, so it's never worth making.
fn would_touch_itself(head: KiteString, tail: [Cell]) -> Bool {
  for i, a in head {
    for j, b in tail {
      is_the_joint = i == head.size - 1 and j == 0
      if are_neighbors(a, b) and not is_the_joint { return true }
    }
  }

  false
}

fn turn_around(edit strings: List<KiteString>, index: Size) {
  claim every cell: Cell { visits(strings, cell) == visits(old strings, cell) }

  strings[index].reverse()
}

// Moves the giver's cells from `cut` onward to the end of the taker. That joins the two strings if
// `cut` is 0, and otherwise reroutes them.
fn hand_over(edit strings: List<KiteString>, taker: Size, giver: Size, cut: Size) {
  require taker != giver, taker < strings.size, giver < strings.size, cut < strings[giver].size

  claim every cell: Cell { visits(strings, cell) == visits(old strings, cell) }

  tail = copy strings[giver][cut..]
  strings[taker].append(tail)
  if cut == 0 { _ = strings.remove(giver) } else { strings[giver].truncate(cut) }
}
