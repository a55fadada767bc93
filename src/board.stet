// Draws a puzzle's grid. Each drawing is a square of `width` units, with a corner at the origin.
import markup
import ./figures { Design }
import ./grid { Cell, Side }
import ./layout { ink }
import ./puzzle { KiteString, Puzzle }

const cell_width = 100

// Draws the kites and flyers, with no sign of the strings between them.
pub fn unsolved(puzzle: Puzzle, width: Int) -> Html {
  on_grid(puzzle.side, width, kites_and_flyers(puzzle))
}

// Draws the kites and flyers with their strings, in color.
pub fn solved(puzzle: Puzzle, width: Int) -> Html {
  var contents: Html = ""
  for index, string in puzzle.answer { contents.add(line(string, figures.for_pair(index).color)) }

  contents.add(kites_and_flyers(puzzle))
  on_grid(puzzle.side, width, contents)
}

// Draws the answer to be printed small. It's gray, so that a glance doesn't give it away.
pub fn answer_key(puzzle: Puzzle, width: Int) -> Html {
  var contents: Html = ""
  for index, string in puzzle.answer {
    contents.add(line(string, "#8795a8"))
    for end in [string[0], string[string.size - 1]] {
      contents.add("""
        <g class="end" transform="translate({center(end)})">
        <circle r="43"/>
        <text y="24" font-size="68" font-weight="bold" text-anchor="middle" fill="#fff">{figures.for_pair(index).letter()}</text>
        </g>
        """)
    }
  }

  on_grid(puzzle.side, width, contents)
}

fn line(string: KiteString, color: Str) -> Html {
  points = string.map(cell => center(cell)).join(" ")
  """
    <polyline points="{points}" fill="none" stroke="{color}" stroke-width="16" stroke-linejoin="round"/>
    """
}

fn kites_and_flyers(puzzle: Puzzle) -> Html {
  var tiles: Html = ""
  for index, pair in puzzle.pairs() {
    design = figures.for_pair(index)
    tiles.add(tile("kite", pair.kite, design, figures.kite(design)))
    tiles.add(tile("flyer", pair.flyer, design, figures.flyer(design)))
  }

  tiles
}

fn tile(role: Str, cell: Cell, design: Design, figure: Html) -> Html {
  """
    <g class="{role}" transform="translate({center(cell)})">
    <rect x="-46" y="-46" width="92" height="92" rx="14" fill="{design.tint}"/>
    {figure}
    </g>
    """
}

fn center(cell: Cell) -> Text {
  "{cell.column * cell_width + cell_width / 2},{cell.row * cell_width + cell_width / 2}"
}

fn on_grid(side: Side, width: Int, contents: Html) -> Html {
  extent = side * cell_width
  scale = (F64(width) / F64(extent)).to_fixed(5)
  var lines = ""
  for at in cell_width..extent by cell_width { lines.add("M{at} 0V{extent}M0 {at}H{extent}") }

  """
    <rect width="{width}" height="{width}" rx="4" fill="#fff"/>
    <g class="grid" transform="scale({scale})">
    <path d="{lines}" fill="none" stroke="#9fb6cf" stroke-width="2"/>
    {contents}
    </g>
    <rect width="{width}" height="{width}" rx="4" fill="none" stroke="{ink}" stroke-width="2.5"/>
    """
}
