import ./samples

// Returns what follows each appearance of `start`, up to the next quotation mark.
fn values_after(drawing: Html, start: Str) -> List<Text> {
  drawing.text().split_text(start).list()[1..].map(rest => "{rest.cut('"').0}")
}

test "kites and flyers are drawn in the middle of their cells" {
  drawing = unsolved(samples.arch(), 500)
  expect values_after(drawing, "class=\"kite\" transform=\"translate")
    == ["(50,350)", "(150,150)", "(350,250)", "(150,350)", "(50,450)"]
  expect values_after(drawing, "class=\"flyer\" transform=\"translate")
    == ["(450,350)", "(350,150)", "(150,250)", "(350,350)", "(450,450)"]
}

test "the grid is scaled to the width that's asked for" {
  expect values_after(unsolved(samples.arch(), 125), "transform=\"scale") == ["(0.25000)"]
}

test "strings are drawn through each of their cells, but not on the unsolved grid" {
  expected: List<Text> = [
    "50,350 50,250 50,150 50,50 150,50 250,50 350,50 450,50 450,150 450,250 450,350",
    "150,150 250,150 350,150",
    "350,250 250,250 150,250",
    "150,350 250,350 350,350",
    "50,450 150,450 250,450 350,450 450,450",
  ]

  expect values_after(solved(samples.arch(), 500), "points=\"") == expected
  expect values_after(answer_key(samples.arch(), 500), "points=\"") == expected
  expect values_after(unsolved(samples.arch(), 500), "points=\"").is_empty()
}
