// Finds where dividing a stretch best separates unlike rock.
//
// A measure's *variation* is the sum of its readings' squared distances from their average, each
// weighted by its sample's length. Giving each side of an edge an average of its own removes some
// of that. What's removed is taken as a share of the whole hole's variation, so units don't matter,
// the measures count equally, and one stretch can be compared with another.
import ./core { Core, Span, Total }
import ./sample { Cm, Measure }

// The share of the hole's variation that a boundary explains, where `full_strength` is all of it.
// It's a whole number so that rounding errors seldom decide a tie.
pub type Strength = Int where 0 <= it
pub const full_strength = 1_000_000_000_000

// An edge, and how well it divides a stretch. It may be a proposal, or where the cursor is.
pub data Boundary { stretch: Span, edge: Size, strength: Strength }

// The whole hole's variation, for each measure that has any.
pub type Scale { variations: List<(Measure, F64)> }

pub fn Scale.new(hole: Core) -> Scale {
  variations = Measure.all.map(measure => (measure, variation(hole, measure)))
  Scale { variations: variations.filter(((_, amount)) => amount > 0.0) }
}

fn variation(hole: Core, measure: Measure) -> F64 {
  whole = hole.total(hole.whole(), measure)
  var sum = 0.0
  for start in 0..hole.samples.size {
    one = hole.total(Span { start, end: start + 1 }, measure)
    if one.length > 0 { sum += F64(one.length) * difference(one, whole).powi(2) }
  }

  sum
}

// The first average minus the second. The whole parts are subtracted as integers, so that equal
// averages give exactly 0, however large they are.
fn difference(a: Total, b: Total) -> F64 {
  F64(a.weighted / a.length - b.weighted / b.length) + (fraction(a) - fraction(b))
}

fn fraction(total: Total) -> F64 { F64(total.weighted % total.length) / F64(total.length) }

// A side with no readings says nothing about whether the rock differs.
fn removed_variation(above: Total, below: Total) -> F64 {
  if above.length == 0 or below.length == 0 { return 0.0 }
  weight = F64(above.length) * F64(below.length) / F64(above.length + below.length)
  weight * difference(above, below).powi(2)
}

pub fn strength(hole: Core, scale: Scale, stretch: Span, edge: Size) -> Strength {
  require stretch.start < edge < stretch.end <= hole.samples.size

  var share = 0.0
  for (measure, amount) in scale.variations {
    above = hole.total(stretch.above(edge), measure)
    below = hole.total(stretch.below(edge), measure)
    share += removed_variation(above, below) / amount / F64(scale.variations.size)
  }

  (share * F64(full_strength)).round().to_int() else panic("a share is at most 1")
}

pub spec fn leaves_room(hole: Core, stretch: Span, edge: Size, min_thickness: Int) -> Bool {
  stretch.start < edge < stretch.end <= hole.samples.size
    and hole.samples[edge].top - hole.samples[stretch.start].top >= min_thickness
    and hole.samples[stretch.end - 1].bottom - hole.samples[edge].top >= min_thickness
}

// Returns the strongest boundary that leaves `min_thickness` on both sides, or the shallowest if
// several tie. There's none if the stretch is too thin, or all alike.
pub fn propose(hole: Core, scale: Scale, stretch: Span, min_thickness: Cm) -> Boundary? {
  require stretch.end <= hole.samples.size
  claim if result is some(found) {
    found.stretch == stretch
      and leaves_room(hole, stretch, found.edge, min_thickness)
      and found.strength > 0
      and found.strength == strength(hole, scale, stretch, found.edge)
  }

  claim every edge in stretch.start..stretch.end {
    if leaves_room(hole, stretch, edge, min_thickness) {
      strength(hole, scale, stretch, edge) <= (result?.strength else 0)
    }
  }

  claim if result is some(found) {
    every edge in stretch.start..found.edge {
      if leaves_room(hole, stretch, edge, min_thickness) {
        strength(hole, scale, stretch, edge) < found.strength
      }
    }
  }

  var best: Boundary? = none
  for edge in stretch.start + 1..stretch.end {
    thinner = min(hole.thickness(stretch.above(edge)), hole.thickness(stretch.below(edge)))
    if thinner < min_thickness { continue }
    candidate = Boundary { stretch, edge, strength: strength(hole, scale, stretch, edge) }
    if candidate.strength > (best?.strength else 0) { best = candidate }
  }

  best
}
