import ./book_list
import ./maker
import ./samples

test "the legend lists the puzzle's pairs and no others" {
  page = draw(samples.arch(), 0, :corner)
  for word in "Ada’s diamond Ben’s box Cleo’s carp Dev’s delta Eve’s butterfly".words() {
    expect page.count(">{word}<") == 1
  }

  expect page.count("’s<") == 5
}

test "the sheet gives the grade, the detours, the size and the seed" {
  page = draw(samples.arch(), 42, :corner)
  expect page.contains(">Calm<") and page.contains("Grade 1 of 4: the strings take 3 detours.")
  expect page.contains(">5 × 5, seed 42<")
}

test "the windsock fills a stripe for each grade" {
  (level, stripes) = each((Grade.calm, 1), (Grade.breezy, 2), (Grade.gusty, 3), (Grade.stormy, 4))
  sign = grade_sign(maker.make(level.usual, level, 1))
  expect sign.text().count("#ee5a24") == stripes and sign.text().contains(">{level.title}<")
}

test "the windsock hangs lower in a lighter wind, and is level in a storm" {
  (level, degrees) =
    each((Grade.calm, 42), (Grade.breezy, 28), (Grade.gusty, 14), (Grade.stormy, 0))

  expect grade_sign(maker.make(level.usual, level, 1)).text().contains("rotate({degrees})")
}

test "the answer appears only where it's asked for" {
  (place, strings, keys) =
    each((AnswerPlace.corner, 5, 1), (AnswerPlace.hidden, 0, 0), (AnswerPlace.full, 5, 0))

  page = draw(samples.arch(), 0, place)
  expect page.count("<polyline") == strings and page.count("Answer key") == keys
}

const approved_sheet: [u8] = embed "golden/stormy.svg"

// Only a person can tell that the carp looks like a carp, and this sheet has every figure. After a
// change to the drawing, save it again with `--size 10 --seed 1`, and look at it.
test "the largest sheet is the one that was looked at" {
  set_time_limit(120s)
  expect draw(maker.make(10, :stormy, 1), 1, :corner).lines() == approved_sheet.utf8_lossy().lines()
}

fn seven_puzzles() -> Book { Book(book_list.parse("breezy:6,6xcalm:5"), 40, 98) }

test "every page of a book shows its number, and the festival's name if there is one" {
  name = each(Name.read("Kite Day"), none)
  pages = draw_book(seven_puzzles(), name)
  expect pages.map(drawn => drawn.number) == [98, 99, 100, 101, 102, 103, 104, 105, 106]
  for drawn in pages {
    expect drawn.svg.contains(">Page {drawn.number}<") and drawn.svg.contains(">{title}</text>")
    expect drawn.svg.contains(">Kite Day<") == (name is not none)
  }
}

test "a puzzle's page has all that its sheet has with the answer hidden, and points to the answer" {
  book = seven_puzzles()
  pages = draw_book(book, none)
  for index, entry in book.entries {
    svg = pages[index].svg
    alone = draw(entry.choice.puzzle, entry.choice.seed, :hidden)
    expect alone.lines().all(line => svg.contains(line)) and not svg.contains("<polyline")
    expect svg.contains(">Puzzle {index + 1}<")
    expect svg.contains(">Answer on page {if index < 6 { 105 } else { 106 }}<")
  }
}

test "each answer follows its puzzle's number and page" {
  book = seven_puzzles()
  pages = draw_book(book, none)[7..]
  expect pages.map(drawn => drawn.svg.count("class=\"grid\"")) == [6, 1]
  expect pages.all(drawn => drawn.svg.contains(">Answers<"))
  for index, entry in book.entries {
    key = board.answer_key(entry.choice.puzzle, 250).xml()
    expect pages[index / 6].svg.contains(">Puzzle {index + 1}, page {98 + index}</text>\n{key}")
  }
}
