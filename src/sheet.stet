// Lays out single sheets and a book's pages as SVG.
import markup
import ./board
import ./book { AnswerPage, Book, Entry }
import ./festival { Name }
import ./figures
import ./grade { Grade }
import ./layout { Head, ink, middle, page_height, page_width }
import ./puzzle { Puzzle }

const title = "Untangle the Kite Strings"

// Where the sheet shows the answer.
pub type AnswerPlace =
  | corner  // small and upside down, below the puzzle
  | hidden  // nowhere
  | full    // on the puzzle's own grid

pub data Page { number: Int, svg: Text }

pub fn draw(puzzle: Puzzle, seed: Int, answer: AnswerPlace, name: Name? = none) -> Text {
  (main_grid, corner): (Html, Html) = match answer {
    :corner => (board.unsolved(puzzle, layout.board_width), corner_key(puzzle))
    :hidden => (board.unsolved(puzzle, layout.board_width), "")
    :full => (board.solved(puzzle, layout.board_width), "")
  }

  page(puzzle_contents(puzzle, seed, name, main_grid, corner))
}

// Returns all of a book's pages, in order.
pub fn draw_book(book: Book, name: Name?) -> List<Page> {
  book.entries.map(entry => puzzle_page(entry, name))
    + book.answer_pages.map(answers => answer_page(answers, name))
}

fn puzzle_page(entry: Entry, name: Name?) -> Page {
  puzzle = entry.choice.puzzle
  corner: Html = """
    <g id="number" transform="translate({layout.right} {layout.grade_y})" text-anchor="end">
    <text y="26" font-size="28" font-weight="bold">Puzzle {entry.number}</text>
    <text y="49" font-size="15">Answer on page {entry.answer_page}</text>
    </g>
    """

  main_grid = board.unsolved(puzzle, layout.board_width)
  numbered_page(entry.page, puzzle_contents(puzzle, entry.choice.seed, name, main_grid, corner))
}

// The answers are in two columns, and read across and then down.
fn answer_page(answers: AnswerPage, name: Name?) -> Page {
  var contents = head(name, "Answers", [title])
  for index, entry in answers.entries {
    x = layout.first_answer_x + index % 2 * layout.answer_column_spacing
    y = layout.first_answer_y + index / 2 * layout.answer_row_spacing
    contents.add("""

      <g id="answer-{entry.number}" transform="translate({x} {y})">
      <text y="-8" font-size="16" font-weight="bold">Puzzle {entry.number}, page {entry.page}</text>
      {board.answer_key(entry.choice.puzzle, layout.answer_width)}
      </g>
      """)
  }

  numbered_page(answers.page, contents)
}

fn numbered_page(number: Int, contents: Html) -> Page {
  svg = page("""
    {contents}
    <text id="page" x="{layout.right}" y="{layout.footer_y}" font-size="15" font-weight="bold" text-anchor="end">Page {number}</text>
    """)

  Page { number, svg }
}

fn puzzle_contents(puzzle: Puzzle, seed: Int, name: Name?, main_grid: Html, corner: Html) -> Html {
  instructions = [
    "Join each kite to its flyer with a string that goes up, down, left and right.",
    "Strings never cross, and every square holds exactly one.",
  ]

  """
    {head(name, title, instructions)}
    <g id="puzzle" transform="translate({layout.left} {layout.board_y})">{main_grid}</g>
    <g id="legend" transform="translate({layout.left} {layout.legend_y})">{legend(puzzle.answer.size)}</g>
    <g id="grade" transform="translate({layout.left} {layout.grade_y})">{grade_sign(puzzle)}</g>
    {corner}
    <text x="{layout.left}" y="{layout.footer_y}" font-size="13">{puzzle.side} × {puzzle.side}, seed {seed}</text>
    """
}

fn page(contents: Html) -> Text {
  width_mm = page_width / layout.units_per_millimeter
  height_mm = page_height / layout.units_per_millimeter
  svg: Html = """
    <svg xmlns="http://www.w3.org/2000/svg" width="{width_mm}mm" height="{height_mm}mm" viewBox="0 0 {page_width} {page_height}" font-family="'Trebuchet MS', Helvetica, Arial, sans-serif" fill="{ink}">
    <title>{title}</title>
    {scenery()}
    {contents}
    </svg>
    """

  svg.xml() + "\n"
}

// Draws the festival's name if there is one, a heading and the lines below it.
fn head(name: Name?, heading: Str, lines: [Str]) -> Html {
  place = if name is none { Head.without_name } else { Head.below_name }
  var drawing: Html = if name is some(given) { "{given.draw()}\n" } else { "" }
  drawing.add("""
    <text x="{middle}" y="{place.heading_y}" font-size="{place.heading_size}" font-weight="bold" text-anchor="middle">{heading}</text>
    """)

  for index, line in lines {
    drawing.add("""

      <text x="{middle}" y="{place.first_line_y + layout.line_spacing * index}" font-size="16" text-anchor="middle">{line}</text>
      """)
  }

  drawing
}

fn corner_key(puzzle: Puzzle) -> Html {
  """
    <g id="answer" transform="translate({layout.right} {layout.key_bottom}) rotate(180)">
    {board.answer_key(puzzle, layout.key_width)}
    <text x="{layout.key_width + 8}" y="12" font-size="13">Answer key</text>
    </g>
    """
}

// Lists who flies which kite, five to a row.
fn legend(pair_count: Size) -> Html {
  var entries: Html = ""
  for index in 0..pair_count {
    design = figures.for_pair(index)
    entries.add("""
      <g transform="translate({index % 5 * 124} {index / 5 * 44})">
      <g transform="translate(18 20) scale(.42)">{figures.kite(design)}</g>
      <text x="43" y="16" font-size="14" font-weight="bold">{design.flyer}’s</text>
      <text x="43" y="32" font-size="14">{design.name}</text>
      </g>
      """)
  }

  entries
}

// Draws the grade as a windsock, which flies higher and has more stripes filled in a stronger wind.
fn grade_sign(puzzle: Puzzle) -> Html {
  level = grade.of(puzzle)
  var stripes: Html = ""
  for index in 0..Grade.all.size {
    fill = if index <= Int(level) { "#ee5a24" } else { "#fff" }
    (left, radius) = (10 + 17 * index, 14 - 2 * index)
    stripes.add("""
      <path d="M{left} {-radius}l17 2V{radius - 2}l-17 2Z" fill="{fill}"/>
      """)
  }

  droop = 14 * (Grade.all.size - 1 - Int(level))
  detours = grade.total_detours(puzzle).with_noun("detour", "detours")
  """
    <g stroke="{ink}" stroke-width="1.5" stroke-linejoin="round" stroke-linecap="round">
    <path d="M4 8V76" stroke-width="3.5"/>
    <g transform="translate(4 12) rotate({droop})"><path d="M10-14L0 0L10 14" fill="none"/>{stripes}</g>
    </g>
    <text x="100" y="26" font-size="28" font-weight="bold">{level.title}</text>
    <text x="100" y="49" font-size="15">Grade {Int(level) + 1} of {Grade.all.size}: the strings take {detours}.</text>
    <text x="100" y="68" font-size="13">A detour is a step away from the flyer.</text>
    """
}

// Draws the sky, the clouds, the hills and a line of bunting.
fn scenery() -> Html {
  var clouds: Html = ""
  for (x, y) in [(8, 250), (680, 160), (684, 440), (4, 590), (680, 700)] {
    clouds.add("""
      <path d="M{x} {y}a10 10 0 0 1 5-19a15 15 0 0 1 28-4a12 12 0 0 1 8 23Z" fill="#fff"/>
      """)
  }

  var flags: Html = ""
  for index in 0..19 {
    color = figures.Design.all[index % figures.Design.all.size].color
    x = 28 + 38 * index

    // The flags follow the parabola that their line hangs in.
    y = 30 - (x - middle) * (x - middle) * 26 / (middle * middle)
    flags.add("""
      <path transform="translate({x} {y}) rotate({9 - index})" d="M-13 0H13L0 25Z" fill="{color}"/>
      """)
  }

  """
    <rect width="{page_width}" height="{page_height}" fill="#e6f3fc"/>
    {clouds}
    <path d="M0 905Q150 850 {middle} 900T{page_width} 880V{page_height}H0Z" fill="#d9edc6"/>
    <path d="M0 975Q220 1010 440 975T{page_width} 960V{page_height}H0Z" fill="#c5e2ab"/>
    {flags}
    <path d="M0 4Q{middle} 56 {page_width} 4" fill="none" stroke="{ink}" stroke-width="1.5"/>
    """
}
