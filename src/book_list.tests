fn spelled_out(list: Str) -> Text {
  parse(list)
    .map(request => {
      ending = if request.seed is some(seed) { "@{seed}" } else { "" }
      "{request.level}:{request.side}{ending}"
    })
    .join(" ")
}

expect spelled_out("3xcalm:5,breezy,2xstormy") == "calm:5 calm:5 calm:5 breezy:7 stormy:9 stormy:9"
expect spelled_out("gusty,1xcalm,gusty:10") == "gusty:8 calm:6 gusty:10"
expect spelled_out("2xcalm,gusty:9@412,stormy@7") == "calm:6 calm:6 gusty:9@412 stormy:9@7"
expect spelled_out("calm@007,calm@-0") == "calm:6@7 calm:6@0"

test "a book has up to 24 puzzles" {
  expect parse(each("24xcalm", "20xcalm,4xbreezy", "calm,".repeat(23) + "calm")).size == 24
  expect parse("23xcalm,gusty@7").size == 24
}

test "a longer list is refused, however large its counts are" {
  list = each(
    "25xcalm",
    "20xcalm,5xbreezy",
    "calm,".repeat(24) + "calm",
    "24xcalm,gusty@7",
    "gusty@7,24xcalm",
    "calm,9223372036854775807xcalm",
    "99999999999999999999xcalm",
  )

  expect parse(list) fails :too_many
}

test "a grade is taken in just the sizes that it comes in" {
  (level, low, high) = each(("calm", 5, 7), ("breezy", 6, 8), ("gusty", 7, 10), ("stormy", 9, 10))
  for size in 0..=12 {
    if low <= size <= high {
      expect spelled_out("{level}:{size}") == "{level}:{size}"
    } else {
      expect parse("{level}:{size}") fails :wrong_size(_)
    }
  }

  expect parse("{level}:99999999999999999999") fails :wrong_size(_)
}

test "a badly written list is refused" {
  lists = [
    "", ",", "calm,", ",calm", "calm,,calm", "calm, breezy", " calm", "Calm", "windy", "3", "3x",
    "xcalm", "0xcalm", "calm,0xcalm", "-1xcalm", "+2xcalm", "2Xcalm", "2x2xcalm", "3calm", "calmx3",
    "calm:", "calm:+5", "calm:5:5", "calm:five", ":5",
  ]

  expect parse(lists[each(0..lists.size)]) fails :bad_entry
}

test "any 64-bit integer can be a favorite's seed" (drawn: Int) {
  for seed in [drawn, Int.min_value(), Int.max_value()] {
    expect parse("breezy@{seed}") == [Request { level: :breezy, side: 7, seed }]
  }
}

test "a seed that's missing, malformed or out of range is refused" {
  seeds = [
    "", "-", "+5", "--5", "-+5", "5-", " 5", "5 ", "five", "1.5", "1e3", "1_000", "0x10", "5:6",
    "5@6", "@5", "٥", "9223372036854775808", "-9223372036854775809",
  ]

  expect parse("calm@{seeds[each(0..seeds.size)]},breezy") fails :bad_seed
}

test "no count can go with a seed" {
  count = each("0", "1", "2", "25", "99999999999999999999")
  expect parse("{count}xcalm:5@5") fails :count_with_seed
}

test "a favorite needs a grade, and a size that it comes in" {
  expect parse(each("@5", "windy@5", "calm:@5")) fails :bad_entry
  expect parse("stormy:8@5") fails :wrong_size(:stormy)
}

test "any text is read or refused, without a panic" (list: Text) {
  _ = parse(list) catch _ { return }
}
