// Chooses a book's puzzles, so that none repeats another.
import ./book_list { Request }
import ./grade
import ./maker
import ./puzzle { Puzzle }
import ./symmetry { is_repeat }

// A puzzle, with the seed that's printed beside it.
pub type Choice { pub readonly seed: Int, pub readonly puzzle: Puzzle }
  // Its grade, size and seed make the same puzzle alone.
  claim grade.of(@puzzle).comes_in(@puzzle.side)
  claim @puzzle == maker.make(@puzzle.side, grade.of(@puzzle), @seed)

pub fn Choice.new(request: Request, seed: Int) -> Choice {
  claim result.seed == seed
  claim result.puzzle.side == request.side and grade.of(result.puzzle) == request.level

  Choice { seed, puzzle: maker.make(request.side, request.level, seed) }
}

// Returns the entry of a book's list that asks for this puzzle, such as `calm:5@4766`.
fn Choice.as_entry(self) -> LogLine { "{grade.of(@puzzle)}:{@puzzle.side}@{@seed}" }

// Two favorites are one puzzle. A book can't have it twice, or another in place of either.
pub type SameFavorite { earlier: Choice, later: Choice }

pub fn SameFavorite.message(self) -> LogLine {
  "in --book, {@earlier.as_entry()} and {@later.as_entry()} are the same puzzle, perhaps turned or mirrored. A book can only have it once, so remove one or change its seed"
}

pub spec fn has_no_repeats(choices: [Choice]) -> Bool {
  every i, a in choices {
    every j, b in choices {
      if i != j { not is_repeat(a.puzzle, b.puzzle) }
    }
  }
}

spec fn meets(chosen: Choice, request: Request) -> Bool {
  chosen.puzzle.side == request.side
    and grade.of(chosen.puzzle) == request.level
    and if request.seed is some(seed) { chosen.seed == seed }
}

pub spec fn has_same_favorite_twice(requests: [Request]) -> Bool {
  any j, later in requests {
    any i, earlier in requests {
      i < j
        and earlier.seed is some(a)
        and later.seed is some(b)
        and is_repeat(
          maker.make(later.side, later.level, b),
          maker.make(earlier.side, earlier.level, a),
        )
    }
  }
}

spec fn differ(slots: [Choice?]) -> Bool {
  every i, a in slots {
    every j, b in slots {
      if i != j and a is some(one) and b is some(other) { not is_repeat(one.puzzle, other.puzzle) }
    }
  }
}

// Returns a puzzle for each request, in the same order.
pub fn choose(requests: [Request], first_seed: Int) -> List<Choice> {
  claim if succeeds { result.size == requests.size and has_no_repeats(result) }
  claim if succeeds {
    every i, request in requests { meets(result[i], request) }
  }

  claim if fails { has_same_favorite_twice(requests) }

  // The favorites go in first, so that the others skip their puzzles wherever they are in the list.
  var slots = place_favorites(requests), seed = first_seed
  for i, request in requests {
    invariant slots.size == requests.size and differ(slots)
    invariant every k, slot in slots {
      if slot is some(chosen) {
        meets(chosen, requests[k])
      } else {
        k >= i and requests[k].seed is none
      }
    }

    if request.seed is not none { continue }
    next = first_new_choice(request, seed, slots)
    seed = seed_after(next.seed)
    slots[i] = next
  }

  slots.map(slot => slot else panic("every slot has been filled"))
}

// Returns a slot for each request, and fills those of the favorites.
fn place_favorites(requests: [Request]) -> List<Choice?> {
  claim if succeeds {
    result.size == requests.size and differ(result) and holds_favorites(result, requests)
  }

  claim if fails { has_same_favorite_twice(requests) }

  var slots = List<Choice?>()
  for i, request in requests {
    invariant slots.size == i and differ(slots) and holds_favorites(slots, requests)

    favorite = request.seed.map(seed => Choice(request, seed))
    if favorite is some(later) and find_repeat(later, slots) is some(earlier) {
      fail SameFavorite { earlier, later }
    }

    slots.push(favorite)
  }

  slots
}

spec fn holds_favorites(slots: [Choice?], requests: [Request]) -> Bool {
  slots.size <= requests.size and every i, slot in slots {
    if slot is some(chosen) {
      requests[i].seed is not none and meets(chosen, requests[i])
    } else {
      requests[i].seed is none
    }
  }
}

// Tries each seed from this one up. Even the smallest grid has far more puzzles than a book holds.
fn first_new_choice(request: Request, first_seed: Int, slots: [Choice?]) -> Choice {
  claim result.puzzle.side == request.side and grade.of(result.puzzle) == request.level
  claim is_new(result, slots)

  var seed = first_seed
  loop {
    candidate = Choice(request, seed)
    if find_repeat(candidate, slots) is none { return candidate }
    seed = seed_after(seed)
  }
}

spec fn is_new(candidate: Choice, slots: [Choice?]) -> Bool {
  every slot in slots {
    if slot is some(other) {
      not is_repeat(candidate.puzzle, other.puzzle)
        and not is_repeat(other.puzzle, candidate.puzzle)
    }
  }
}

fn find_repeat(candidate: Choice, slots: [Choice?]) -> Choice? {
  claim if result is some(other) {
    slots.has(other) and is_repeat(candidate.puzzle, other.puzzle)
  } else {
    is_new(candidate, slots)
  }

  for slot in slots {
    other = slot else continue
    proof symmetry.repeating_is_mutual(other.puzzle, candidate.puzzle)
    if symmetry.repeats(candidate.puzzle, other.puzzle) { return other }
  }

  none
}

fn seed_after(seed: Int) -> Int {
  if seed == Int.max_value() { 0 } else { seed + 1 }
}
