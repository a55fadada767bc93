// Chooses a book's puzzles, so that none repeats another.
import ./book_list { Request }
import ./grade
import ./maker
import ./puzzle { Puzzle }
import ./symmetry { is_repeat }

// A puzzle, with the seed that's printed beside it.
pub type Choice { pub readonly seed: Int, pub readonly puzzle: Puzzle }
  // Its grade, size and seed make the same puzzle alone.
  claim grade.of(@puzzle).comes_in(@puzzle.side)
  claim @puzzle == maker.make(@puzzle.side, grade.of(@puzzle), @seed)

pub fn Choice.new(request: Request, seed: Int) -> Choice {
  claim result.seed == seed and has_grade_and_size(result, request)

  Choice { seed, puzzle: maker.make(request.side, request.level, seed) }
}

// Returns the entry of a book's list that asks for this puzzle, such as `calm:5@4766`.
fn Choice.as_entry(self) -> LogLine { "{grade.of(@puzzle)}:{@puzzle.side}@{@seed}" }

// Two favorites are one puzzle. A book can't have it twice, or another in place of either.
pub type SameFavorite { earlier: Choice, later: Choice }

pub fn SameFavorite.message(self) -> LogLine {
  "in --book, {@earlier.as_entry()} and {@later.as_entry()} are the same puzzle, perhaps turned or mirrored. A book can only have it once, so remove one or change its seed"
}

// Returns a puzzle for each request, in the same order.
pub fn choose(requests: [Request], first_seed: Int) -> List<Choice> {
  claim if succeeds { has_no_repeats(result) and meet_in_order(result, requests) }
  claim if fails { has_same_favorite_twice(requests) }

  // The favorites go in first, so that the others skip their puzzles wherever they are in the list.
  var choices = make_favorites(requests), seed = first_seed
  for i, request in requests {
    invariant has_no_repeats(choices)

    // The earlier requests have their puzzles, and after those are the favorites still to come.
    invariant meet_in_order(choices, requests[..i] + favorites_in(requests[i..]))

    if request.seed is not none { continue }
    next = first_new_choice(request, seed, choices)
    seed = seed_after(next.seed)
    choices.insert(i, next)
  }

  choices
}

// Returns the favorites' puzzles, in the list's order.
fn make_favorites(requests: [Request]) -> List<Choice> {
  claim if succeeds {
    has_no_repeats(result) and meet_in_order(result, favorites_in(requests))
  }

  claim if fails { has_same_favorite_twice(requests) }

  var favorites = List<Choice>()
  for i, request in requests {
    invariant has_no_repeats(favorites) and meet_in_order(favorites, favorites_in(requests[..i]))

    seed = request.seed else continue
    later = Choice(request, seed)
    if find_repeat(later, favorites) is some(earlier) { fail SameFavorite { earlier, later } }
    favorites.push(later)
  }

  favorites
}

// Tries each seed from this one up. Even the smallest grid has far more puzzles than a book holds.
fn first_new_choice(request: Request, first_seed: Int, choices: [Choice]) -> Choice {
  claim has_grade_and_size(result, request) and is_new(result, choices)

  var seed = first_seed
  loop {
    candidate = Choice(request, seed)
    if find_repeat(candidate, choices) is none { return candidate }
    seed = seed_after(seed)
  }
}

fn find_repeat(candidate: Choice, choices: [Choice]) -> Choice? {
  claim if result is some(other) {
    choices.has(other) and is_repeat(candidate.puzzle, other.puzzle)
  } else {
    is_new(candidate, choices)
  }

  for other in choices {
    proof symmetry.repeating_is_mutual(other.puzzle, candidate.puzzle)
    if symmetry.repeats(candidate.puzzle, other.puzzle) { return other }
  }

  none
}

fn seed_after(seed: Int) -> Int {
  if seed == Int.max_value() { 0 } else { seed + 1 }
}

// The rest of this file defines the terms that the claims use.

pub spec fn has_no_repeats(choices: [Choice]) -> Bool {
  every i, a in choices {
    every j, b in choices {
      if i != j { not is_repeat(a.puzzle, b.puzzle) }
    }
  }
}

// Whether it repeats none of them.
spec fn is_new(candidate: Choice, choices: [Choice]) -> Bool {
  every other in choices { has_no_repeats([candidate, other]) }
}

// Whether there's a puzzle for each request, in the same order.
spec fn meet_in_order(choices: [Choice], requests: [Request]) -> Bool {
  choices.size == requests.size and every i, request in requests { meets(choices[i], request) }
}

spec fn meets(chosen: Choice, request: Request) -> Bool {
  has_grade_and_size(chosen, request) and if request.seed is some(seed) { chosen.seed == seed }
}

spec fn has_grade_and_size(chosen: Choice, request: Request) -> Bool {
  chosen.puzzle.side == request.side and grade.of(chosen.puzzle) == request.level
}

spec fn favorites_in(requests: [Request]) -> List<Request> {
  requests.filter(request => request.seed is not none)
}

pub spec fn has_same_favorite_twice(requests: [Request]) -> Bool {
  any j, later in requests {
    any i, earlier in requests {
      i < j
        and earlier.seed is some(a)
        and later.seed is some(b)
        and is_repeat(
          maker.make(later.side, later.level, b),
          maker.make(earlier.side, earlier.level, a),
        )
    }
  }
}
