import ./samples { walk }

fn covers_the_grid(side: Side, strings: [KiteString]) -> Bool {
  positions = strings.flat_map(string => string.map(cell => (Int(cell.row), Int(cell.column))))
  positions.sorted() == List.filled_by(side * side, at => (at / side, at % side))
}

// Whether the cells that are neighbors on the grid are just those that are next to each other on
// the string.
fn is_taut(string: [Cell]) -> Bool {
  for i, a in string {
    for j, b in string[..i] {
      if are_neighbors(a, b) != (j == i - 1) { return false }
    }
  }

  true
}

test "short paths cover any grid" (side: Side, seed: Int) {
  var rng = random.new(seed)
  paths = short_paths(side, edit rng)
  expect covers_the_grid(side, paths)
  expect paths.all(path => path.size <= 2 and is_taut(path))
}

test "handing over a whole string joins the two" {
  var strings: List<KiteString> = [walk(0, 0, "r"), walk(0, 2, "d")]
  hand_over(edit strings, 0, 1, 0)
  expect strings == [walk(0, 0, "rrd")]
}

test "handing over part of a string reroutes the two" {
  var strings: List<KiteString> = [walk(1, 0, "r"), walk(0, 2, "ddd")]
  hand_over(edit strings, 0, 1, 1)
  expect strings == [walk(1, 0, "rrdd"), walk(0, 2, "")]
}

expect would_touch_itself(walk(0, 0, "r"), walk(1, 1, "l"))
expect not would_touch_itself(walk(0, 0, "r"), walk(1, 1, "r"))

test "weaving leaves a few long strings that fill the grid and never touch themselves" {
  side = each(5..=10)
  var rng = random.new(side), finished = 0
  for _ in 0..10 {
    strings = weave(side, side - 1, edit rng) else continue
    expect strings.size == side - 1 and covers_the_grid(side, strings)
    expect strings.all(string => string.size >= 4 and is_taut(string))
    finished += 1
  }

  expect finished >= 5
}

test "weaving gives up if the strings can't be joined that far" {
  var rng = random.new(1)
  expect weave(5, 1, edit rng) is none
}
