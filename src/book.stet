// Numbers a book's puzzles, and gives each one and its answer a page.
import ./book_list { Requests }
import ./choice { Choice }
import ./grade
import ./maker
import ./puzzle { Puzzle }
import ./symmetry { is_repeat }

const answers_per_page = 6

pub type FirstPage = Int where 1 <= it <= 900

// A puzzle, and its place in the book.
pub data Entry { number: Int, page: Int, answer_page: Int, choice: Choice }

pub data AnswerPage { page: Int, entries: List<Entry> }

pub type Book { pub readonly entries: List<Entry>, pub readonly answer_pages: List<AnswerPage> }
  // No puzzle is in it twice, even turned or mirrored.
  claim every i, a in @entries {
    every j, b in @entries {
      if i != j { not is_repeat(a.choice.puzzle, b.choice.puzzle) }
    }
  }

  // The puzzles are numbered from 1, fewest detours first, and then the smaller size.
  claim every i, entry in @entries { entry.number == i + 1 }
  claim every i in 1..@entries.size {
    may_precede(@entries[i - 1].choice.puzzle, @entries[i].choice.puzzle)
  }

  // The puzzles' pages come first, and then the answers', with no number skipped or used twice.
  claim @entries.size > 0
  claim every i, entry in @entries { entry.page == @entries[0].page + i }
  claim every i, answers in @answer_pages { answers.page == @entries[0].page + @entries.size + i }

  // The answers go six to a page, in order, and each is on the page that its puzzle points to.
  claim @answer_pages.size == (@entries.size + 5) / 6
  claim every i, entry in @entries {
    @answer_pages[i / 6].page == entry.answer_page
      and @answer_pages[i / 6].entries.get(i % 6) == entry
  }

  // No number has any other puzzle's answer under it.
  claim every answers in @answer_pages {
    every shown in answers.entries {
      1 <= shown.number <= @entries.size and shown == @entries[shown.number - 1]
    }
  }

spec fn may_precede(a: Puzzle, b: Puzzle) -> Bool {
  grade.total_detours(a) < grade.total_detours(b)
    or grade.total_detours(a) == grade.total_detours(b) and a.side <= b.side
}

pub fn Book.new(requests: Requests, first_seed: Int, first_page: FirstPage) -> Book {
  claim if succeeds {
    result.entries.size == requests.size and result.entries[0].page == first_page
  }

  // It has the puzzles that were chosen, and only reorders them.
  claim if succeeds {
    is_permutation(result.entries.map(entry => entry.choice), choice.choose(requests, first_seed))
  }

  // Each favorite is in it under its own seed, and is the puzzle that a single sheet would have.
  claim if succeeds {
    every request in requests {
      if request.seed is some(seed) {
        any entry in result.entries {
          entry.choice.seed == seed
            and entry.choice.puzzle == maker.make(request.side, request.level, seed)
        }
      }
    }
  }

  // It's only refused if two favorites are the same puzzle.
  claim if fails { choice.has_same_favorite_twice(requests) }

  // The sort is stable, so a tie goes to the puzzle that's earlier in the list.
  choices = choice.choose(requests, first_seed).sorted_by(each_choice => rank(each_choice))
  first_answer_page = first_page + choices.size
  entries = List.filled_by(choices.size, index => Entry {
    number: index + 1,
    page: first_page + index,
    answer_page: first_answer_page + index / answers_per_page,
    choice: choices[index],
  })

  answer_pages = List.filled_by(entries.size.ceil_div(answers_per_page), index => AnswerPage {
    page: first_answer_page + index,
    entries: copy entries[index * answers_per_page..].first_items(answers_per_page),
  })

  Book { entries, answer_pages }
}

fn rank(chosen: Choice) -> (Int, Int) { (grade.total_detours(chosen.puzzle), chosen.puzzle.side) }

// Returns a line for each puzzle.
pub fn Book.contents(self) -> Text {
  var lines = ""
  for entry in @entries {
    puzzle = entry.choice.puzzle
    lines.add("{entry.number}. {grade.of(puzzle)}, size {puzzle.side}, seed {entry.choice.seed}, ")
    lines.add("detours {grade.total_detours(puzzle)}, ")
    lines.add("page {entry.page}, answer on page {entry.answer_page}\n")
  }

  lines
}
