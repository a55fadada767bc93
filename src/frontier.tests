fn frontier_of(ends: [End]) -> Frontier {
  var frontier = Frontier.blank()
  for slot, end in ends { frontier = frontier.replacing(slot, end) }
  frontier
}

test "a frontier agrees with a plain list of ends" (writes: List<(Slot, End)>) {
  var frontier = Frontier.blank(), model = List.filled(max_side + 1, End.empty)
  for (slot, end) in writes {
    frontier = frontier.replacing(slot, end)
    model[slot] = end
  }

  for slot, end in model { expect frontier.at(slot) == end }
  expect frontier == frontier_of(model)
}

test "ends find their partners past nested pieces and tied ends" {
  frontier = frontier_of([:opening, :opening, :empty, :closing, :tied(8), :closing])
  expect [0, 1, 3, 5].map(slot => frontier.partner(slot)) == [5, 3, 1, 0]
}

expect frontier_of([:tied(0), :opening, :closing]).on_next_row()
  == frontier_of([:empty, :tied(0), :opening, :closing])
