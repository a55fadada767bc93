test "fewer detours come first, then the smaller size, and then the one that was chosen first" {
  book = Book(book_list.parse("gusty:7,2xbreezy:8,2xbreezy:6,2xcalm"), 50, 12)
  expect book.entries.map(entry => entry.choice.seed) == [55, 56, 53, 52, 54, 51, 50]
}

test "a tie goes to the one that was chosen first, and not to the smaller seed" {
  largest = Int.max_value()
  book = Book(book_list.parse("3xcalm"), largest - 1, 1)
  expect book.entries.map(entry => entry.choice.seed) == [largest - 1, largest, 0]
}

test "a tie with a favorite goes to the one that's earlier in the list" {
  book = Book(book_list.parse("calm@2028,calm,calm@55,calm@900"), 2027, 1)
  expect book.entries.map(entry => entry.choice.seed) == [900, 2028, 2027, 55]
}

test "answers go six to a page, in order, after the last puzzle" {
  (count, expected) = each(
    (1, "11: 1"),
    (6, "16: 1 2 3 4 5 6"),
    (7, "17: 1 2 3 4 5 6, 18: 7"),
    (13, "23: 1 2 3 4 5 6, 24: 7 8 9 10 11 12, 25: 13"),
  )

  pages = Book(book_list.parse("{count}xcalm:5"), 0, 10).answer_pages.map(answers => {
    "{answers.page}: {answers.entries.map(entry => "{entry.number}").join(" ")}"
  })

  expect pages.join(", ") == expected
}

test "the contents have a line for each puzzle" {
  expect Book(book_list.parse("calm,breezy"), 2027, 8).contents() == """
    1. calm, size 6, seed 2027, detours 4, page 8, answer on page 10
    2. breezy, size 7, seed 2028, detours 7, page 9, answer on page 10

    """
}
