import ./frontier { max_pairs }

test "every pair has its own letter, color and kite" {
  designs = List.filled_by(max_pairs, index => for_pair(index))
  expect Set.of(designs.map(design => "{design.letter()}")).size == max_pairs
  expect Set.of(designs.map(design => "{design.color}")).size == max_pairs
  expect Set.of(designs.map(design => kite_shape(design).into_text())).size == max_pairs
}

test "a kite and its flyer carry the same letter and color" {
  design = each(Design.all)
  for figure in [kite(design), flyer(design)] {
    expect figure.text().contains(">{design.letter()}</text>")
    expect figure.text().contains("<g fill=\"{design.color}\"")
  }
}
