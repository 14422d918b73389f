import ./helpers { core_from, hardness_rows, with_gap }

fn gapped_hole() -> Core { core_from(with_gap) }

test "a depth lands where the nearest two samples meet, or at the shallower of two such places" {
  (typed, edge) = each(
    ("100", 1),
    ("103.5", 1),
    ("103.51", 2),
    ("106", 2),
    ("106.01", 3),
    ("112", 3),
    ("103.500", 1),
    ("0104.", 2),
  )
  expect landing(gapped_hole(), typed) == edge
}

test "anything but whole centimeters in the hole lands nowhere" {
  typed = each("99.99", "112.01", "103.005", "1.2.3", "9".repeat(30), "", ".")
  expect landing(gapped_hole(), typed) is none
}

test "a step never reaches an end of the hole" {
  expect next_edge(gapped_hole(), 2, :up) == 1 and next_edge(gapped_hole(), 2, :down) == 3
  expect next_edge(gapped_hole(), 1, :up) is none and next_edge(gapped_hole(), 3, :down) is none
}

test "a jump finds the nearest decision of either kind, other than the one that it starts on" {
  var current = Zoning.new(core_from(hardness_rows([5; 10])), 200)
  current.accept(7)
  current.accept(2)
  current.refuse(5)
  edges: List<Size> = [1, 2, 3, 5, 7, 9]
  expect edges.map(edge => next_decision(current, edge, :up)) == [none, none, 2, 2, 5, 7]
  expect edges.map(edge => next_decision(current, edge, :down)) == [2, 5, 5, 7, none, none]
}
