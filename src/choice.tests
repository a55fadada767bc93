fn seeds(list: Str, first_seed: Int) -> List<Int> {
  choose(book_list.parse(list), first_seed).map(choice => choice.seed)
}

test "each puzzle has the next seed up, and 0 follows the largest" {
  largest = Int.max_value()
  expect seeds("calm,breezy:6,calm", 50) == [50, 51, 52]
  expect seeds("3xcalm", -1) == [-1, 0, 1]
  expect seeds("3xcalm", largest - 1) == [largest - 1, largest, 0]
}

test "a seed whose puzzle is a repeat is skipped, and isn't used for the next entry" {
  expect seeds("4xcalm:5,breezy", 4766) == [4766, 4767, 4769, 4771, 4772]
}

test "a seed is only skipped if it repeats in the grade and size that it's tried for" {
  expect seeds("2xcalm:5,calm:6", 4766) == [4766, 4767, 4768]
}

test "any first seed gives a full book of the smallest puzzles" (first_seed: Int) {
  set_time_limit(120s)
  expect Set.of(seeds("24xcalm:5", first_seed)).size == 24
}

// Each request is for a calm puzzle of size 5, where seed 4770 makes that of 4766, upside down.
fn small_seeds(own_seeds: [Int?], first_seed: Int) -> List<Int> {
  requests = own_seeds.map(seed => Request { level: :calm, side: 5, seed })
  choose(requests, first_seed).map(choice => choice.seed)
}

test "a favorite has its own seed, and the others go on as if it weren't there" {
  expect small_seeds([none, 900, none, -3, none], 55) == [55, 900, 56, -3, 57]
  expect small_seeds([900, 31], each(0, 31, 900)) == [900, 31]
}

test "the others skip a favorite's puzzle, whether it's before or after them in the list" {
  favorite = each(4766, 4770)
  expect small_seeds([favorite, none, none], 4766) == [favorite, 4767, 4769]
  expect small_seeds([none, none, favorite], 4766) == [4767, 4769, favorite]
}

test "a favorite's seed is still free for another grade or size" {
  requests = [Request { level: :calm, side: 6 }, Request { level: :calm, side: 5, seed: 7 }]
  expect choose(requests, 7).map(choice => choice.seed) == [7, 7]
}

test "two favorites that are the same puzzle are refused" {
  expect small_seeds([4766, none, 9, each(4766, 4770)], 0) fails SameFavorite { .. }
}
