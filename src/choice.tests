fn seeds(list: Str, first_seed: Int) -> List<Int> {
  choose(book_list.parse(list), first_seed).map(choice => choice.seed)
}

test "each puzzle has the next seed up, and 0 follows the largest" {
  largest = Int.max_value()
  expect seeds("calm,breezy:6,calm", 50) == [50, 51, 52]
  expect seeds("3xcalm", -1) == [-1, 0, 1]
  expect seeds("3xcalm", largest - 1) == [largest - 1, largest, 0]
}

test "a seed whose puzzle is a repeat is skipped, and isn't used for the next entry" {
  expect seeds("4xcalm:5,breezy", 4766) == [4766, 4767, 4769, 4771, 4772]
}

test "a seed is only skipped if it repeats in the grade and size that it's tried for" {
  expect seeds("2xcalm:5,calm:6", 4766) == [4766, 4767, 4768]
}

test "any first seed gives a full book of the smallest puzzles" (first_seed: Int) {
  set_time_limit(120s)
  expect Set.of(seeds("24xcalm:5", first_seed)).size == 24
}
