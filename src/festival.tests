fn name(text: Str) -> Name { Name.read(text) else panic("the name was refused") }

test "a name has 1 to 40 code points, however many bytes they take" {
  letter = each("a", "é", "風", "🪁")
  expect Name.read("") is none and Name.read(letter.repeat(41)) is none
  expect name(letter).text == letter and name(letter.repeat(40)).text == letter.repeat(40)
}

test "a name can't be all spaces, of any kind" {
  expect Name.read(each(" ", "    ", "\u{a0}", " \u{3000}\u{2003}")) is none
}

test "a name can't have a control character, or one that SVG can't hold" {
  c = each(
    "\u{0}",
    "\t",
    "\n",
    "\r",
    "\u{1f}",
    "\u{7f}",
    "\u{85}",
    "\u{9f}",
    "\u{fffe}",
    "\u{ffff}",
  )
  expect Name.read("Kite{c}Day") is none and Name.read("Kite Day{c}") is none
}

test "bytes that aren't UTF-8 are refused, but not the characters that they're escaped as" {
  expect Name.read(system.decode_file_name(concat(["F", [0xea], "te"]))) is none
  expect name(system.decode_file_name("\u{10feea}")).text == "\u{10feea}"
}

test "a name is drawn as it was typed" {
  drawing = name(" Wind &  Wings <Île de Ré>").draw()
  expect drawing.xml()
    .ends_with("xml:space=\"preserve\"> Wind &amp;  Wings &lt;Île de Ré&gt;</text>")
}

test "no name that's accepted loses a character to XML" (text: Text) {
  if Name.read(text) is some(accepted) { expect accepted.draw().xml() == accepted.draw().text() }
}

test "only a wide or a tall name is set smaller" {
  (text, size) = each(
    ("The Thirtieth Great Northern Kite Fair", "20"),
    ("Fe\u{302}te du vent", "20"),
    ("W".repeat(40), "13.7"),
    ("風".repeat(40), "15"),
    ("a" + "\u{301}".repeat(4), "9"),
  )

  expect name(text).draw().text().contains("font-size=\"{size}\"")
}

// Every script that Unicode 17 writes from right to left.
const right_to_left_scripts = """
  Adlm Arab Armi Avst Chrs Cprt Elym Gara Hatr Hebr Hung Khar Lydi Mand Mani Mend Merc Mero Narb
  Nbat Nkoo Orkh Ougr Palm Phli Phlp Phnx Prti Rohg Samr Sarb Sidt Sogd Sogo Syrc Thaa Yezi
  """

fn reads_from_right(text: Str) -> Bool { name(text).draw().text().contains("direction=\"rtl\"") }

test "any letter decides the direction of a name that it begins, and nothing else does" {
  set_time_limit(120s)
  for code in 0..=0x10ffff {
    c = Char.of(u32(code)) else continue
    if unicode.category(c) is :control | :unassigned | :private_use { continue }

    if unicode.is_letter(c) {
      // The tatweel, which stretches a word, is shared by Arabic and several scripts like it.
      expected = right_to_left_scripts.contains(unicode.script(c).label) or c == '\u{640}'
      expect reads_from_right("{c}a") == expected and reads_from_right("{c}א") == expected
    } else {
      expect reads_from_right("{c}א") and not reads_from_right("{c}a")
      expect not reads_from_right("{c}1")
    }
  }
}

test "a name whose first letter is left to right, or that has none, is drawn with no direction" {
  text = each("Kite Day", "2027 Kite חיפה!", "٢٠٢٧ Kite", "\u{200f}Kite", "٢٠٢٧؟", "🪁")
  expect name(text).draw().xml()
    == `<text id="festival" x="370" y="79" font-size="20" font-weight="bold" text-anchor="middle" xml:space="preserve">`
      + "{text}</text>"
}
