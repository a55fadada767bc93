import ./maker
import ./samples

test "the legend lists the puzzle's pairs and no others" {
  page = draw(samples.arch(), 0, :corner)
  for word in "Ada’s diamond Ben’s box Cleo’s carp Dev’s delta Eve’s butterfly".words() {
    expect page.count(">{word}<") == 1
  }

  expect page.count("’s<") == 5
}

test "the sheet gives the grade, the detours, the size and the seed" {
  page = draw(samples.arch(), 42, :corner)
  expect page.contains(">Calm<") and page.contains("Grade 1 of 4: the strings take 3 detours.")
  expect page.contains(">5 × 5, seed 42<")
}

test "the windsock fills a stripe for each grade" {
  (level, stripes) = each((Grade.calm, 1), (Grade.breezy, 2), (Grade.gusty, 3), (Grade.stormy, 4))
  sign = grade_sign(maker.make(level.usual, level, 1))
  expect sign.text().count("#ee5a24") == stripes and sign.text().contains(">{level.label}<")
}

test "the windsock hangs lower in a lighter wind, and is level in a storm" {
  (level, degrees) =
    each((Grade.calm, 42), (Grade.breezy, 28), (Grade.gusty, 14), (Grade.stormy, 0))

  expect grade_sign(maker.make(level.usual, level, 1)).text().contains("rotate({degrees})")
}

test "the answer appears only where it's asked for" {
  (place, strings, keys) =
    each((AnswerPlace.corner, 5, 1), (AnswerPlace.hidden, 0, 0), (AnswerPlace.full, 5, 0))

  page = draw(samples.arch(), 0, place)
  expect page.count("<polyline") == strings and page.count("Answer key") == keys
}

const approved_sheet: [u8] = embed "golden/stormy.svg"

// Only a person can tell that the carp looks like a carp, and this sheet has every figure. After a
// change to the drawing, save it again with `--size 10 --seed 1`, and look at it.
test "the largest sheet is the one that was looked at" {
  set_time_limit(120s)
  expect draw(maker.make(10, :stormy, 1), 1, :corner).lines() == approved_sheet.utf8_lossy().lines()
}
