// Draws the kites and their flyers. Each figure fits a square of 100 units around the origin.
import markup
import ./frontier { PairIndex }
import ./layout { ink }

// A pair shares a color and the flyer's initial, so it can still be matched in black and white.
pub table Design | flyer: Str | color: Str | tint: Str | skin: Str {
  diamond        | "Ada"      | "#d7352f"  | "#fbdcd9" | "#f3c9a5"
  box            | "Ben"      | "#2565c9"  | "#d6e4fa" | "#a86f46"
  carp           | "Cleo"     | "#ee7c15"  | "#fde4c9" | "#dda679"
  delta          | "Dev"      | "#2e9440"  | "#d7f0d6" | "#c08a5c"
  butterfly      | "Eve"      | "#8544c2"  | "#e9dbf7" | "#8a5836"
  star           | "Finn"     | "#f0c419"  | "#fcf3c4" | "#f7d8bd"
  octopus        | "Gus"      | "#ec66ad"  | "#fcdfef" | "#dda679"
  hexagon        | "Hana"     | "#12a9b0"  | "#cff1f1" | "#f3c9a5"
  swallow        | "Jo"       | "#6f5a4b"  | "#e8e0d7" | "#a86f46"
}

pub fn for_pair(index: PairIndex) -> Design { Design.all[index] }

pub fn Design.letter(self) -> Str { @flyer[..1] }

pub fn kite(design: Design) -> Html {
  """
    <g fill="{design.color}" stroke="{ink}" stroke-width="2" stroke-linejoin="round" stroke-linecap="round">
    <g transform="rotate(14 0 -6)">{kite_shape(design)}</g>
    {badge(design, -6)}
    </g>
    """
}

pub fn flyer(design: Design) -> Html {
  """
    <g fill="{design.color}" stroke="{ink}" stroke-width="2" stroke-linejoin="round" stroke-linecap="round">
    <path d="M-7 26L-10 41H-16M7 26L10 41H16" fill="none" stroke-width="5"/>
    <path d="M-12-3L-25 7L-18 16M12-3L25-8L30-21" fill="none" stroke-width="4.5"/>
    <path d="M30-25Q31-36 40-41" fill="none" stroke-width="1.5"/>
    <circle cx="30" cy="-24" r="6"/><circle cx="30" cy="-24" r="1.5" fill="#fff" stroke="none"/>
    <path d="M-11-9H11Q15-9 16-3L19 28H-19L-16-3Q-15-9-11-9Z"/>
    <circle cy="-22" r="13" fill="{design.skin}"/>
    <path d="M-13-26A13 13 0 0 1 13-28L20-28Z"/>
    <path d="M-3-21v.5M6-22v.5M-2-15.5Q2-12.5 6-16" fill="none"/>
    {badge(design, 10)}
    </g>
    """
}

// Draws the pair's letter on a white disc.
fn badge(design: Design, y: Int) -> Html {
  """
    <circle cy="{y}" r="13.5" fill="#fff" stroke="none"/>
    <text y="{y + 8}" font-size="22" font-weight="bold" text-anchor="middle" fill="{ink}" stroke="none">{design.letter()}</text>
    """
}

// The shapes take their color from the group around them, and leave room for a badge at (0, -6).
fn kite_shape(design: Design) -> Html {
  match design {
    :diamond => """
      <path d="M0 24Q-8 34 2 38T24 34" fill="none"/>
      <path d="M-3 33L-10 29V38ZM-3 33L4 28V36ZM14 38L9 32L8 41ZM14 38L18 32L21 40Z" stroke-width="1"/>
      <path d="M0-42L28-10L0 25L-28-10Z"/>
      <path d="M0-42V-10H28ZM0 25V-10H-28Z" fill="#fff" fill-opacity=".4" stroke-width="1"/>
      """
    :box => """
      <path d="M-23-30V28M0-22V38M23-30V28" fill="none"/>
      <path d="M-23-32L0-40L23-32V-2L0 9L-23-2Z"/>
      <path d="M-23 15L0 24L23 15V30L0 39L-23 30Z"/>
      <path d="M-23-32L0-40L23-32L0-24ZM0 24L23 15V30L0 39Z" fill="#fff" fill-opacity=".4" stroke-width="1"/>
      """
    :carp => """
      <path d="M17-6L40-25Q34-6 43 12ZM-10-23L6-36L11-18ZM-6 11L10 25L12 5Z"/>
      <path d="M-41-11Q-8-42 27-6Q-8 30-41-1Z"/>
      <path d="M-17-24Q-22-6-17 12M14-14Q19-6 14 2" fill="none" stroke="#fff"/>
      <circle cx="-28" cy="-9" r="4" fill="#fff" stroke-width="1"/><path d="M-28-9h.1" stroke-width="3"/>
      <path d="M41 11Q44 28 28 28T8 38" fill="none"/>
      """
    :delta => """
      <path d="M0 14Q-8 24 0 30T0 42M-14 14Q-20 24-13 30M14 14Q8 24 15 30" fill="none"/>
      <path d="M0-40L39 17L0 13L-39 17Z"/>
      <path d="M-23-6L-19 15L-39 17ZM23-6L19 15L39 17Z" fill="#fff" fill-opacity=".4" stroke-width="1"/>
      """
    :butterfly => """
      <path d="M-1-22Q-3-34-10-39M1-22Q3-34 10-39M-20 26Q-26 34-18 42M20 26Q26 30 24 36" fill="none"/>
      <path d="M0-6C-46-6-34 46-6 20ZM0-6C46-6 34 46 6 20Z"/>
      <path d="M0-8C-22-52-62-24-26 3ZM0-8C22-52 62-24 26 3Z"/>
      <path d="M0-22V20" stroke-width="6"/>
      <path d="M-27-17h.1M27-17h.1M-19 15h.1M19 15h.1" stroke="#fff" stroke-width="8"/>
      """
    :star => """
      <path d="M0 12Q-8 24 0 30T2 42" fill="none"/>
      <path d="M0-43L11-21L36-18L18 0L22 25L0 13L-22 25L-18 0L-36-18L-11-21Z"/>
      <path d="M0-6V-43L11-21ZM0-6L36-18L18 0ZM0-6L22 25L0 13ZM0-6L-22 25L-18 0ZM0-6L-36-18L-11-21Z" fill="#fff" fill-opacity=".5" stroke="none"/>
      """
    :octopus => """
      <path d="M-22 2Q-20 20-30 32Q-12 26-12 10Q-8 24-14 41Q2 30 0 10Q8 24 6 40Q20 28 11 9Q20 16 25 31Q34 14 22 2Z"/>
      <path d="M-22 6C-44-54 44-54 22 6Q0 16-22 6Z"/>
      <path d="M-9-26h.1M9-26h.1" stroke="#fff" stroke-width="10"/><path d="M-8-26h.1M10-26h.1" stroke-width="4"/>
      """
    :hexagon => """
      <path d="M0 28Q0 42 12 38T30 34" fill="none"/>
      <path d="M0-41L27-26V14L0 29L-27 14V-26Z"/>
      <path d="M0-6V-41L27-26ZM0-6L27 14L0 29ZM0-6L-27 14V-26Z" fill="#fff" fill-opacity=".4" stroke-width="1"/>
      """
    :swallow => """
      <path d="M-4-37L0-44L4-37Z" fill="#f0c419" stroke-width="1"/>
      <path d="M-8-23C-12-43 12-43 8-23Q36-32 43 4Q28-8 13 2L9 14L19 39L0 22L-19 39L-9 14L-13 2Q-28-8-43 4Q-36-32-8-23Z"/>
      <path d="M-18-16Q-28-17-33-10M18-16Q28-17 33-10M-3.5-30h.1M3.5-30h.1" fill="none" stroke="#fff" stroke-width="2.5"/>
      """
  }
}
