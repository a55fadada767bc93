import ./samples { walk }

test "a string that always heads for its flyer has no detours" {
  expect detours(walk(0, 0, each("", "rr", "rdrdr", "dddrr"))) == 0
}

test "each step away from the flyer is a detour, from whichever end" {
  spiral = walk(2, 2, "lluurrrrdddd")
  expect detours(spiral) == 4
  expect detours(spiral.reversed()) == 4
}

test "a puzzle's detours are those of all its strings" {
  expect total_detours(samples.arch()) == 3
  expect of(samples.arch()) == :calm
}

test "the edges of each grade" {
  expect [0, 4, 5, 9, 10, 15, 16, 1000].map(count => for_detours(count).name)
    == ["calm", "calm", "breezy", "breezy", "gusty", "gusty", "stormy", "stormy"]
}

expect Grade.all.all(grade => grade.comes_in(grade.usual))
