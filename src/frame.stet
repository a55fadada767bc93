// Draws what every page has: the SVG around its contents, and its head.
import markup
import ./festival { Name }
import ./layout { Head, ink, middle, page_height, page_width }
import ./scenery

pub const puzzle_heading = "Untangle the Kite Strings"

// Returns a whole page of SVG, with the scenery behind its contents.
pub fn around(contents: Html) -> Text {
  width_mm = page_width / layout.units_per_millimeter
  height_mm = page_height / layout.units_per_millimeter
  svg: Html = """
    <svg xmlns="http://www.w3.org/2000/svg" width="{width_mm}mm" height="{height_mm}mm" viewBox="0 0 {page_width} {page_height}" font-family="'Trebuchet MS', Helvetica, Arial, sans-serif" fill="{ink}">
    <title>{puzzle_heading}</title>
    {scenery.draw()}
    {contents}
    </svg>
    """

  svg.xml() + "\n"
}

// Draws the festival's name if there is one, a heading and the lines below it.
pub fn head(name: Name?, heading: Str, lines: [Str]) -> Html {
  place = if name is none { Head.without_name } else { Head.below_name }
  var drawing: Html = if name is some(given) { "{given.draw()}\n" } else { "" }
  drawing.add("""
    <text x="{middle}" y="{place.heading_y}" font-size="{place.heading_size}" font-weight="bold" text-anchor="middle">{heading}</text>
    """)

  for index, line in lines {
    drawing.add("""

      <text x="{middle}" y="{place.first_line_y + layout.line_spacing * index}" font-size="16" text-anchor="middle">{line}</text>
      """)
  }

  drawing
}
