import ./helpers { PieceLength, Pieces, core_from, core_of, hardness_rows }
import ./sample { Reading, Sample }

fn best(rows: Str, min_thickness: Cm = 100) -> Boundary? {
  hole = core_from(rows)
  propose(hole, Scale.new(hole), hole.whole(), min_thickness)
}

test "a clean contact explains all of the variation" {
  found = best(hardness_rows([20, 20, 50, 50, 50]))
  expect found?.edge == 2 and found?.strength == full_strength
}

test "a side may be exactly the minimum, but not a centimeter less" {
  rows = hardness_rows([20, 20, 50, 50, 50, 50])
  expect best(rows, 200)?.edge == 2
  expect best(rows, 201)?.edge == 3
  expect best(rows, 301) is none
}

test "the shallower of two equal boundaries comes first" {
  expect best(hardness_rows([10, 10, 70, 70, 10, 10]))?.edge == 2
}

test "lost core and missing readings in uniform rock don't look like a change" {
  expect best("0,1,1,0.1,3,0.7\n1,1.7,0.2,0.1,3,\n5,5.3,0.3,0.1,3,\n5.3,9,3,0.1,,\n") is none
  expect best("0,1,0,,,\n1,2,0,,,\n") is none
}

test "large units don't outvote small ones" {
  rows = "0,1,1,900000,1,0.001\n1,2,1,100,1,0.001\n2,3,1,100,2,0.002\n"
  expect best(rows)?.edge == 2
}

test "a tiny change in huge readings is found" {
  found = best("0,1,1,9000000000000,,\n1,2,1,9000000000000.000001,,\n")
  expect found?.strength == full_strength
}

// The variation by its definition, with one value for each centimeter that has a reading.
fn slow_variation(samples: [Sample], measure: Measure) -> F64 {
  var values = List<F64>()
  for one in samples {
    if one.reading(measure) is some(value) {
      values.grow_by(one.bottom - one.top, F64(value.units))
    }
  }

  mean = values.sum() / F64(values.size)
  values.sum(value => (value - mean) * (value - mean))
}

test "a strength is the share of the variation that the boundary removes" (
  pieces: Pieces,
  a: u8,
  b: u8,
  c: u8,
) {
  if pieces.size < 2 { return }
  hole = core_of(pieces)
  edge = 1 + Int(a) % (pieces.size - 1)
  start = Int(b) % edge
  end = edge + 1 + Int(c) % (pieces.size - edge)
  var shares = List<F64>()
  for measure in Measure.all {
    whole = slow_variation(hole.samples, measure)
    before = slow_variation(hole.samples[start..end], measure)
    after = slow_variation(hole.samples[start..edge], measure)
      + slow_variation(hole.samples[edge..end], measure)
    if whole > 0.0 { shares.push((before - after) / whole) }
  }

  expected = if shares.is_empty() { 0.0 } else { shares.sum() / F64(shares.size) }
  actual = F64(strength(hole, Scale.new(hole), Span { start, end }, edge)) / 1e12
  expect (actual - expected).abs() < 1e-9
}

type Lengths = List<PieceLength> where it.size > 0

// Adds samples of one rock below the others.
fn drill(edit samples: List<Sample>, lengths: [PieceLength], copper: Reading?) {
  for length in lengths {
    top = samples.last()?.bottom else 0
    samples.push(Sample { top, bottom: top + length, recovered: 1, hardness: 40.0, copper })
  }
}

test "two uniform rocks are divided at their contact and nowhere else, whatever their readings" (
  upper: Lengths,
  unmeasured: List<PieceLength>,
  lower: Lengths,
  upper_copper: Reading,
  lower_copper: Reading,
) {
  var samples = List<Sample>()
  drill(edit samples, upper, upper_copper)
  drill(edit samples, unmeasured, none)
  drill(edit samples, lower, lower_copper)
  hole = Core.new(samples)
  scale = Scale.new(hole)
  contact = Boundary { stretch: hole.whole(), edge: upper.size, strength: full_strength }
  expected = if upper_copper == lower_copper { none } else { some(contact) }
  expect propose(hole, scale, hole.whole(), 1) == expected
  expect propose(hole, scale, hole.whole().above(upper.size), 1) is none
  expect propose(hole, scale, hole.whole().below(upper.size), 1) is none
}

test "rounding never breaks the ties in a hole that's the same upside down" (pieces: Pieces) {
  hole = core_of(pieces + pieces.reversed())
  scale = Scale.new(hole)
  for edge in 1..pieces.size {
    expect strength(hole, scale, hole.whole(), edge)
      == strength(hole, scale, hole.whole(), hole.samples.size - edge)
  }
}
