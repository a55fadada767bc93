// Draws a puzzle's page, with its grid, its legend and its grade.
import markup
import ./board
import ./festival { Name }
import ./figures
import ./frame
import ./grade { Grade }
import ./layout { ink }
import ./puzzle { Puzzle }

// Where the sheet shows the answer.
pub type AnswerPlace =
  | corner  // small and upside down, below the puzzle
  | hidden  // nowhere
  | full    // on the puzzle's own grid

pub fn draw(puzzle: Puzzle, seed: Int, answer: AnswerPlace, name: Name? = none) -> Text {
  (main_grid, bottom_right): (Html, Html) = match answer {
    :corner => (board.unsolved(puzzle, layout.board_width), corner_key(puzzle))
    :hidden => (board.unsolved(puzzle, layout.board_width), "")
    :full => (board.solved(puzzle, layout.board_width), "")
  }

  frame.around(puzzle_contents(puzzle, seed, name, main_grid, bottom_right))
}

// Draws what a single sheet has in common with a puzzle's page in a book. At the bottom right,
// a sheet may have its answer key, and a book has the puzzle's number.
pub fn puzzle_contents(
  puzzle: Puzzle,
  seed: Int,
  name: Name?,
  main_grid: Html,
  bottom_right: Html,
) -> Html {
  instructions = [
    "Join each kite to its flyer with a string that goes up, down, left and right.",
    "Strings never cross, and every square holds exactly one.",
  ]

  """
    {frame.head(name, frame.puzzle_heading, instructions)}
    <g id="puzzle" transform="translate({layout.left} {layout.board_y})">{main_grid}</g>
    <g id="legend" transform="translate({layout.left} {layout.legend_y})">{legend(puzzle.answer.size)}</g>
    <g id="grade" transform="translate({layout.left} {layout.grade_y})">{grade_sign(puzzle)}</g>
    {bottom_right}
    <text x="{layout.left}" y="{layout.footer_y}" font-size="13">{puzzle.side} × {puzzle.side}, seed {seed}</text>
    """
}

fn corner_key(puzzle: Puzzle) -> Html {
  """
    <g id="answer" transform="translate({layout.right} {layout.key_bottom}) rotate(180)">
    {board.answer_key(puzzle, layout.key_width)}
    <text x="{layout.key_width + 8}" y="12" font-size="13">Answer key</text>
    </g>
    """
}

// Lists who flies which kite, five to a row.
fn legend(pair_count: Size) -> Html {
  var entries: Html = ""
  for index in 0..pair_count {
    design = figures.for_pair(index)
    entries.add("""
      <g transform="translate({index % 5 * 124} {index / 5 * 44})">
      <g transform="translate(18 20) scale(.42)">{figures.kite(design)}</g>
      <text x="43" y="16" font-size="14" font-weight="bold">{design.flyer}’s</text>
      <text x="43" y="32" font-size="14">{design.name}</text>
      </g>
      """)
  }

  entries
}

// Draws the grade as a windsock, which flies higher and has more stripes filled in a stronger wind.
fn grade_sign(puzzle: Puzzle) -> Html {
  level = grade.of(puzzle)
  var stripes: Html = ""
  for index in 0..Grade.all.size {
    fill = if index <= Int(level) { "#ee5a24" } else { "#fff" }
    (left, radius) = (10 + 17 * index, 14 - 2 * index)
    stripes.add("""
      <path d="M{left} {-radius}l17 2V{radius - 2}l-17 2Z" fill="{fill}"/>
      """)
  }

  droop = 14 * (Grade.all.size - 1 - Int(level))
  detours = grade.total_detours(puzzle).with_noun("detour", "detours")
  """
    <g stroke="{ink}" stroke-width="1.5" stroke-linejoin="round" stroke-linecap="round">
    <path d="M4 8V76" stroke-width="3.5"/>
    <g transform="translate(4 12) rotate({droop})"><path d="M10-14L0 0L10 14" fill="none"/>{stripes}</g>
    </g>
    <text x="100" y="26" font-size="28" font-weight="bold">{level.label}</text>
    <text x="100" y="49" font-size="15">Grade {Int(level) + 1} of {Grade.all.size}: the strings take {detours}.</text>
    <text x="100" y="68" font-size="13">A detour is a step away from the flyer.</text>
    """
}
