import ./helpers { Pieces, core_from, core_of }

test "a long sample weighs more than a short one" {
  hole = core_from("0,3,3,10,1,0.5\n3,4,0.5,50,5,2.5\n")
  expect hole.average(hole.whole(), :hardness) == 20.0
  expect hole.average(hole.whole(), :fractures) == 2.0
  expect hole.average(hole.whole(), :copper) == 1.0
}

test "lost core lowers the recovery and not the grade" {
  hole = core_from("0,1,0.9,,,2\n1,2,0,,,\n5,6,1,,,4\n6,7,1,,,\n")
  expect hole.average(hole.whole(), :copper) == 3.0
  expect hole.recovered(hole.whole()) == 290 and hole.thickness(hole.whole()) == 700
}

test "a zero that was measured counts, and what wasn't measured has no average" {
  hole = core_from("0,1,1,,,0\n1,2,1,,,4\n")
  expect hole.average(hole.whole(), :copper) == 2.0
  expect hole.average(hole.whole(), :hardness) is none
}

test "the largest depths and readings don't overflow" {
  hole = core_from("0,1,1,9e12,,\n1,92233720368547758.07,1,9e12,,\n")
  expect hole.average(hole.whole(), :hardness) == 9_000_000_000_000.0
}

test "an average is the mean of every centimeter that has a reading" (
  pieces: Pieces,
  a: u8,
  b: u8,
  measure: Measure,
) {
  hole = core_of(pieces)
  start = Int(a) % pieces.size
  end = start + 1 + Int(b) % (pieces.size - start)
  var values = List<Int>()
  for one in hole.samples[start..end] {
    if one.reading(measure) is some(value) { values.grow_by(one.bottom - one.top, value.units) }
  }

  expected = if values.is_empty() { none } else { some(values.sum() / values.size) }
  expect hole.average(Span { start, end }, measure)?.units == expected
}
