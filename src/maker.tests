import ./backtracking

test "every grade can be made in each of its sizes" {
  set_time_limit(120s)
  level = each(Grade.all)
  for side in level.smallest..=level.largest {
    made = make(side, level, 1)
    expect made.side == side and made.answer.size == side - 1 and grade.of(made) == level
    expect made.pairs().all(pair => pair.kite.row <= pair.flyer.row)
  }
}

// The proofs don't rule out a panic or a search that never ends, and a user can give any seed.
test "any seed makes a puzzle" (level: Grade, seed: Int) {
  set_time_limit(120s)
  expect grade.of(make(level.usual, level, seed)) == level
}

test "backtracking finds just one routing too" {
  set_time_limit(120s)
  (side, level) = each((5, Grade.calm), (6, Grade.calm), (6, Grade.breezy))
  for seed in 0..20 {
    expect backtracking.count_routings(side, make(side, level, seed).pairs()) == 1
  }
}

test "a seed repeats its puzzle, and other seeds give others" {
  expect make(6, :calm, 7).answer == make(6, :calm, 7).answer
  expect Set.of(List.filled_by(10, seed => make(6, :calm, seed).pairs())).size == 10
}

// Returns the answer as a letter for each cell, with a space between rows. Kites are capitals.
fn picture(made: Puzzle) -> Text {
  var rows: List<List<Text>> = List.filled(made.side, List.filled(made.side, "."))
  for index, string in made.answer {
    letter = "abcdefghj"[index..=index]
    for cell in string { rows[cell.row][cell.column] = letter }
    rows[string[0].row][string[0].column] = letter.upper_ascii()
  }

  rows.map(row => row.join("")).join(" ")
}

// An editor prints the answer weeks after the puzzle, perhaps with a newer build. So if this fails,
// undo the change, and don't update the pictures. test/known_seeds.sh holds many more seeds.
test "a seed makes the puzzle that it always has" {
  set_time_limit(120s)
  (level, side, seed, expected) = each(
    (Grade.calm, 5, 1, "dDAaa dBbba dCcba ddcca aaaaa"),
    (Grade.calm, 5, 0, "DaaaA daddC dadcc dddcB bbbbb"),
    (Grade.calm, 5, -1, "bbbbB bCccc dddDc ccccc aaaaA"),
    (Grade.calm, 5, Int.min_value(), "BbbbD ddddd ccccC caaaA ccccc"),
    (Grade.calm, 5, Int.max_value(), "aaaDd aBaAd abbbd aacCd cccdd"),
    (Grade.breezy, 6, 1, "eEDddd eaAeed eaeeCd eaeBcd eaebcc eeebbb"),
    (Grade.breezy, 7, 1, "ccccccc cbbBFEC cbfffee cbfddDe cbbdeee ccbdddd bbbaaaA"),
    (Grade.gusty, 8, 1, "ffffaADd fCcfaGgd Fgcfaagd ggcfBbgd geEffbgg gebbbbeg geeeeeeg gggggggg"),
    (
      Grade.stormy,
      9,
      1,
      "aaaaaaaaa ahhhHEeea ahFfffBea aDdddfbea afffdfbba afGfffCba afggcccba affgcbbba aafggggAa",
    ),
  )

  expect picture(make(side, level, seed)) == expected
}

// Only cells that share a side are neighbors. Kite A is above and to the right of its flyer.
test "a kite may touch its flyer at a corner" {
  expect picture(make(6, :breezy, 131)) == "CeeeDE ceddde ceeeee cAaaaa aBbbba aaaaaa"
}
