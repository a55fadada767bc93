// Chooses a book's puzzles, so that none repeats another.
import ./book_list { Request }
import ./grade
import ./maker
import ./puzzle { Puzzle }
import ./symmetry { is_repeat }

// A puzzle, with the seed that's printed beside it.
pub type Choice { pub readonly seed: Int, pub readonly puzzle: Puzzle }
  // Its grade, size and seed make the same puzzle alone.
  claim grade.of(@puzzle).comes_in(@puzzle.side)
  claim @puzzle == maker.make(@puzzle.side, grade.of(@puzzle), @seed)

pub fn Choice.new(request: Request, seed: Int) -> Choice {
  claim result.seed == seed
  claim result.puzzle.side == request.side and grade.of(result.puzzle) == request.level

  Choice { seed, puzzle: maker.make(request.side, request.level, seed) }
}

pub spec fn has_no_repeats(choices: [Choice]) -> Bool {
  every i, a in choices {
    every j, b in choices {
      if i != j { not is_repeat(a.puzzle, b.puzzle) }
    }
  }
}

// Returns a puzzle for each request, in the same order.
pub fn choose(requests: [Request], first_seed: Int) -> List<Choice> {
  claim result.size == requests.size and has_no_repeats(result)
  claim every i, request in requests {
    result[i].puzzle.side == request.side and grade.of(result[i].puzzle) == request.level
  }

  var chosen = List<Choice>(), seed = first_seed
  for request in requests {
    next = first_new_choice(request, seed, chosen)
    seed = seed_after(next.seed)
    chosen.push(next)
  }

  chosen
}

// Tries each seed from this one up. Even the smallest grid has far more puzzles than a book holds.
fn first_new_choice(request: Request, first_seed: Int, chosen: [Choice]) -> Choice {
  claim result.puzzle.side == request.side and grade.of(result.puzzle) == request.level
  claim every earlier in chosen {
    not is_repeat(result.puzzle, earlier.puzzle) and not is_repeat(earlier.puzzle, result.puzzle)
  }

  var seed = first_seed
  loop {
    candidate = Choice(request, seed)
    if not chosen.any(earlier => symmetry.repeats(candidate.puzzle, earlier.puzzle)) {
      prove every earlier in chosen { not is_repeat(earlier.puzzle, candidate.puzzle) } by {
        symmetry.repeating_is_mutual(earlier.puzzle, candidate.puzzle)
      }

      return candidate
    }

    seed = seed_after(seed)
  }
}

fn seed_after(seed: Int) -> Int {
  if seed == Int.max_value() { 0 } else { seed + 1 }
}
