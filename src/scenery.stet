// The picture that's behind every page.
import markup
import ./figures
import ./layout { ink, middle, page_height, page_width }

// Draws the sky, the clouds, the hills and a line of bunting.
pub fn draw() -> Html {
  var clouds: Html = ""
  for (x, y) in [(8, 250), (680, 160), (684, 440), (4, 590), (680, 700)] {
    clouds.add("""
      <path d="M{x} {y}a10 10 0 0 1 5-19a15 15 0 0 1 28-4a12 12 0 0 1 8 23Z" fill="#fff"/>
      """)
  }

  var flags: Html = ""
  for index in 0..19 {
    color = figures.Design.all[index % figures.Design.all.size].color
    x = 28 + 38 * index

    // The flags follow the parabola that their line hangs in.
    y = 30 - (x - middle) * (x - middle) * 26 / (middle * middle)
    flags.add("""
      <path transform="translate({x} {y}) rotate({9 - index})" d="M-13 0H13L0 25Z" fill="{color}"/>
      """)
  }

  """
    <rect width="{page_width}" height="{page_height}" fill="#e6f3fc"/>
    {clouds}
    <path d="M0 905Q150 850 {middle} 900T{page_width} 880V{page_height}H0Z" fill="#d9edc6"/>
    <path d="M0 975Q220 1010 440 975T{page_width} 960V{page_height}H0Z" fill="#c5e2ab"/>
    {flags}
    <path d="M0 4Q{middle} 56 {page_width} 4" fill="none" stroke="{ink}" stroke-width="1.5"/>
    """
}
