// The festival's name, which heads every page if it's given.
import markup
import system
import unicode
import ./layout

pub type Name { text: Text }

// Returns none unless the argument has 1 to 40 characters that SVG can show, and isn't all spaces.
pub fn Name.read(argument: Str) -> Name? {
  // An argument comes with its invalid bytes escaped as characters, which were never typed.
  text = try system.raw_name_bytes(argument).into_text()
  if text.char_count() > 40 or unicode.trim(text).is_empty() { return none }
  if text.char_list().any(c => is_forbidden(c)) { return none }

  Name { text }
}

// Whether it's a control character, or one that XML has no way to write.
fn is_forbidden(c: Char) -> Bool {
  unicode.category(c) is :control or c is '\u{fffe}' | '\u{ffff}'
}

// Draws the name in its place at the head of a page.
pub fn Name.draw(self) -> Html {
  // SVG reads from the left unless it's told otherwise, whatever the letters are.
  direction: Str? = if starts_right_to_left(@text) { "rtl" } else { none }
  """
    <text id="festival" x="{layout.middle}" y="{layout.name_y}" font-size="{font_size(@text)}" font-weight="bold" text-anchor="middle" direction="{direction}" xml:space="preserve">{@text}</text>
    """
}

// Whether the first letter is written right to left. Unicode keeps these ranges for such scripts.
fn starts_right_to_left(text: Str) -> Bool {
  letter = text.char_list().first_where(c => unicode.is_letter(c)) else return false
  letter is '\u{590}'..='\u{8ff}' | '\u{fb1d}'..='\u{fdff}' | '\u{fe70}'..='\u{feff}'
    | '\u{10800}'..='\u{10fff}' | '\u{1e800}'..='\u{1efff}'
}

// The viewer chooses the font, so this leaves room for a wide one. SVG's `textLength` would be
// exact, but it stretches short names, and some print software ignores it.
fn font_size(text: Str) -> F64 {
  width_percent = text.char_list().sum(c => widest(c))

  // There's room for one accent on a letter, and more of them pile up.
  height_percent = 60 + 40 * max(most_stacked_marks(text), 1)

  // Tenths are rounded down, so that the name still fits.
  F64(min(1000 * layout.name_width / width_percent, 1000 * layout.name_size / height_percent))
    / 10.0
}

fn most_stacked_marks(text: Str) -> Int {
  var most = 0, stacked = 0
  for c in text.chars {
    stacked = if unicode.category(c) is :nonspacing_mark | :enclosing_mark {
      stacked + 1
    } else {
      0
    }

    most = max(most, stacked)
  }

  most
}

// The most that a bold character takes, as a percentage of the font size.
table widest(c: Char) -> Int {
  'm' or 'w'                             => 110
  ' ' or 'a'..='z' or '0'..='9'          => 75
  '!'..='ſ' or 'ά'..='ώ' or 'а'..='я'    => 120  // Latin, and small Greek and Cyrillic
  '\u{3040}'..='\u{9fff}' or '가'..='힣' => 110  // Chinese, Japanese and Korean
  '\u{1400}'..='\u{169f}'                => 210  // Canadian syllabics and Ogham
  '‱' or 'Ⅷ' or '⨌' or '\u{fb17}'        => 210
  '\u{2e3a}' or '\u{2e3b}' or '\u{a9c5}' => 320   // long dashes, and a Javanese ornament
  '\u{12000}'..='\u{1254f}'              => 500   // cuneiform
  '\u{fdfa}'..='\u{fdfd}'                => 1200  // whole Arabic phrases
  else                                   => 160
}
