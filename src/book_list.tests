fn spelled_out(list: Str) -> Text {
  parse(list).map(request => "{request.level}:{request.side}").join(" ")
}

expect spelled_out("3xcalm:5,breezy,2xstormy") == "calm:5 calm:5 calm:5 breezy:7 stormy:9 stormy:9"
expect spelled_out("gusty,1xcalm,gusty:10") == "gusty:8 calm:6 gusty:10"

test "a book has up to 24 puzzles" {
  expect parse(each("24xcalm", "20xcalm,4xbreezy", "calm,".repeat(23) + "calm")).size == 24
}

test "a longer list is refused, however large its counts are" {
  list = each(
    "25xcalm",
    "20xcalm,5xbreezy",
    "calm,".repeat(24) + "calm",
    "calm,9223372036854775807xcalm",
    "99999999999999999999xcalm",
  )

  expect parse(list) fails :too_many
}

test "a grade is taken in just the sizes that it comes in" {
  (level, low, high) = each(("calm", 5, 7), ("breezy", 6, 8), ("gusty", 7, 10), ("stormy", 9, 10))
  for size in 0..=12 {
    if low <= size <= high {
      expect spelled_out("{level}:{size}") == "{level}:{size}"
    } else {
      expect parse("{level}:{size}") fails :wrong_size(_)
    }
  }

  expect parse("{level}:99999999999999999999") fails :wrong_size(_)
}

test "a badly written list is refused" {
  lists = [
    "", ",", "calm,", ",calm", "calm,,calm", "calm, breezy", " calm", "Calm", "windy", "3", "3x",
    "xcalm", "0xcalm", "calm,0xcalm", "-1xcalm", "+2xcalm", "2Xcalm", "2x2xcalm", "3calm", "calmx3",
    "calm:", "calm:+5", "calm:5:5", "calm:five", ":5",
  ]

  expect parse(lists[each(0..lists.size)]) fails :bad_entry
}

test "any text is read or refused, without a panic" (list: Text) {
  _ = parse(list) catch _ { return }
}
