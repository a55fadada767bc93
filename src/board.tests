import ./samples

// Returns what follows each appearance of `start`, up to the next quotation mark.
fn values_after(drawing: Html, start: Str) -> List<Text> {
  drawing.text().split_text(start).list()[1..].map(rest => "{rest.cut('"').0}")
}

test "kites and flyers are drawn in the middle of their cells" {
  drawing = unsolved(samples.arch(), 500)
  expect values_after(drawing, "class=\"kite\" transform=\"translate")
    == ["(50,350)", "(150,150)", "(350,250)", "(150,350)", "(50,450)"]
  expect values_after(drawing, "class=\"flyer\" transform=\"translate")
    == ["(450,350)", "(350,150)", "(150,250)", "(350,350)", "(450,450)"]
}

test "the grid is scaled to the width that's asked for" {
  expect values_after(unsolved(samples.arch(), 125), "transform=\"scale") == ["(0.25000)"]
}
