// Draws a book's pages, with the answers at the back.
import markup
import ./board
import ./book { AnswerPage, Book, Entry }
import ./festival { Name }
import ./frame
import ./layout
import ./page { Page }
import ./sheet

// Returns all of a book's pages, in order.
pub fn draw(book: Book, name: Name?) -> List<Page> {
  book.entries.map(entry => puzzle_page(entry, name))
    + book.answer_pages.map(answers => answer_page(answers, name))
}

fn puzzle_page(entry: Entry, name: Name?) -> Page {
  puzzle = entry.choice.puzzle
  number_sign: Html = """
    <g id="number" transform="translate({layout.right} {layout.grade_y})" text-anchor="end">
    <text y="26" font-size="28" font-weight="bold">Puzzle {entry.number}</text>
    <text y="49" font-size="15">Answer on page {entry.answer_page}</text>
    </g>
    """

  main_grid = board.unsolved(puzzle, layout.board_width)
  numbered_page(
    entry.page,
    sheet.puzzle_contents(puzzle, entry.choice.seed, name, main_grid, number_sign),
  )
}

// The answers are in two columns, and read across and then down.
fn answer_page(answers: AnswerPage, name: Name?) -> Page {
  var contents = frame.head(name, "Answers", [frame.puzzle_heading])
  for index, entry in answers.entries {
    x = layout.first_answer_x + index % 2 * layout.answer_column_spacing
    y = layout.first_answer_y + index / 2 * layout.answer_row_spacing
    contents.add("""

      <g id="answer-{entry.number}" transform="translate({x} {y})">
      <text y="-8" font-size="16" font-weight="bold">Puzzle {entry.number}, page {entry.page}</text>
      {board.answer_key(entry.choice.puzzle, layout.answer_width)}
      </g>
      """)
  }

  numbered_page(answers.page, contents)
}

fn numbered_page(number: Int, contents: Html) -> Page {
  svg = frame.around("""
    {contents}
    <text id="page" x="{layout.right}" y="{layout.footer_y}" font-size="15" font-weight="bold" text-anchor="end">Page {number}</text>
    """)

  Page { number, svg }
}
