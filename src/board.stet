// Draws a puzzle's grid. Each drawing is a square of `width` units, with a corner at the origin.
import markup
import ./figures { Design }
import ./grid { Cell, Side }
import ./puzzle { Puzzle }

const cell_width = 100

// Draws the kites and flyers, with no sign of the strings between them.
pub fn unsolved(puzzle: Puzzle, width: Int) -> Html {
  on_grid(puzzle.side, width, kites_and_flyers(puzzle))
}

fn kites_and_flyers(puzzle: Puzzle) -> Html {
  var tiles: Html = ""
  for index, pair in puzzle.pairs() {
    design = figures.for_pair(index)
    tiles.add(tile("kite", pair.kite, design, figures.kite(design)))
    tiles.add(tile("flyer", pair.flyer, design, figures.flyer(design)))
  }

  tiles
}

fn tile(role: Str, cell: Cell, design: Design, figure: Html) -> Html {
  """
    <g class="{role}" transform="translate({center(cell)})">
    <rect x="-46" y="-46" width="92" height="92" rx="14" fill="{design.tint}"/>
    {figure}
    </g>
    """
}

fn center(cell: Cell) -> Text {
  "{cell.column * cell_width + cell_width / 2},{cell.row * cell_width + cell_width / 2}"
}

fn on_grid(side: Side, width: Int, contents: Html) -> Html {
  extent = side * cell_width
  scale = (F64(width) / F64(extent)).to_fixed(5)
  var lines = ""
  for line in 1..side {
    lines.add("M{line * cell_width} 0V{extent}M0 {line * cell_width}H{extent}")
  }

  """
    <rect width="{width}" height="{width}" rx="4" fill="#fff"/>
    <g class="grid" transform="scale({scale})">
    <path d="{lines}" fill="none" stroke="#9fb6cf" stroke-width="2"/>
    {contents}
    </g>
    <rect width="{width}" height="{width}" rx="4" fill="none" stroke="#23324a" stroke-width="2.5"/>
    """
}
