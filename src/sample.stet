// One interval of a drill hole, and what was measured on its core.

// A depth or a length, in whole centimeters.
pub type Cm = Int where 0 <= it

// People read and write depths in meters.
pub type Meters = Decimal(2)

pub fn meters(length: Cm) -> Meters { Meters.units(length) }

// A measurement, in whatever unit the engineer uses for it.
pub type Reading = Millionths where it.units >= 0
pub type Millionths = Decimal(6)

// `places` is how many decimal places are shown.
pub table Measure | title: Str  | places: Int {
  hardness        | "Hardness"  | 1
  fractures       | "Fractures" | 1
  copper          | "Copper"    | 3
}

// A reading that wasn't taken is none.
pub data Sample {
  top: Cm,
  bottom: Cm,
  recovered: Cm,
  hardness: Reading? = none,
  fractures: Reading? = none,
  copper: Reading? = none,
}
  where top < bottom
    and recovered <= bottom - top
    and (recovered > 0 or (hardness is none and fractures is none and copper is none))

pub fn Sample.length(self) -> Cm { @bottom - @top }

pub fn Sample.reading(self, measure: Measure) -> Reading? {
  match measure {
    :hardness => @hardness
    :fractures => @fractures
    :copper => @copper
  }
}

// Each sample begins where the one above it ends.
pub spec fn is_unbroken(samples: [Sample]) -> Bool {
  every at in 1..samples.size { samples[at - 1].bottom == samples[at].top }
}

pub proof fn goes_down(samples: [Sample], upper: Int, lower: Int) {
  require is_unbroken(samples) and 0 <= upper <= lower < samples.size
  claim samples[upper].top <= samples[lower].top and samples[upper].bottom <= samples[lower].bottom

  if upper < lower { goes_down(samples, upper, lower - 1) }
}
