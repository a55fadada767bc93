import ./backtracking

test "every grade can be made in each of its sizes" {
  set_time_limit(120s)
  level = each(Grade.all)
  for side in level.smallest..=level.largest {
    made = make(side, level, 1)
    expect made.side == side and made.answer.size == side - 1 and grade.of(made) == level
    expect made.pairs().all(pair => pair.kite.row <= pair.flyer.row)
  }
}

test "backtracking finds just one routing too" {
  set_time_limit(120s)
  (side, level) = each((5, Grade.calm), (6, Grade.calm), (6, Grade.breezy))
  for seed in 0..20 {
    expect backtracking.count_routings(side, make(side, level, seed).pairs()) == 1
  }
}

test "a seed repeats its puzzle, and other seeds give others" {
  expect make(6, :calm, 7).answer == make(6, :calm, 7).answer
  expect Set.of(List.filled_by(10, seed => make(6, :calm, seed).pairs())).size == 10
}
