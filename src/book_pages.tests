import ./book_list

fn seven_puzzles() -> Book { Book(book_list.parse("breezy:6,6xcalm:5"), 40, 98) }

test "every page of a book shows its number, and the festival's name if there is one" {
  name = each(Name.read("Kite Day"), none)
  pages = draw(seven_puzzles(), name)
  expect pages.map(drawn => drawn.number) == [98, 99, 100, 101, 102, 103, 104, 105, 106]
  for drawn in pages {
    expect drawn.svg.contains(">Page {drawn.number}<")
      and drawn.svg.contains(">{frame.puzzle_heading}</text>")
    expect drawn.svg.contains(">Kite Day<") == (name is not none)
  }
}

test "a puzzle's page has all that its sheet has with the answer hidden, and points to the answer" {
  book = seven_puzzles()
  pages = draw(book, none)
  for index, entry in book.entries {
    svg = pages[index].svg
    alone = sheet.draw(entry.choice.puzzle, entry.choice.seed, :hidden)
    expect alone.lines().all(line => svg.contains(line)) and not svg.contains("<polyline")
    expect svg.contains(">Puzzle {index + 1}<")
    expect svg.contains(">Answer on page {if index < 6 { 105 } else { 106 }}<")
  }
}

test "each answer follows its puzzle's number and page" {
  book = seven_puzzles()
  pages = draw(book, none)[7..]
  expect pages.map(drawn => drawn.svg.count("class=\"grid\"")) == [6, 1]
  expect pages.all(drawn => drawn.svg.contains(">Answers<"))
  for index, entry in book.entries {
    key = board.answer_key(entry.choice.puzzle, 250).xml()
    expect pages[index / 6].svg.contains(">Puzzle {index + 1}, page {98 + index}</text>\n{key}")
  }
}
