// A whole drill core, and the averages and recovery of any stretch of it.
//
// An *edge* is a place where the core can be divided. Edge n is the top of sample n, and the last
// edge is the bottom of the hole.
import ./sample { Cm, Measure, Reading, Sample }

// The samples between two edges.
pub data Span { start: Size, end: Size } where start < end

pub fn Span.above(self, edge: Size) -> Span { Span { start: @start, end: edge } }

pub fn Span.below(self, edge: Size) -> Span { Span { start: edge, end: @end } }

// Readings of one measure, added up. `length` is the length of the samples that have a reading, and
// `weighted` is the sum of each reading times its sample's length.
pub data Total { length: Int = 0, weighted: i128 = 0 }

// The lists that end in `_above` have, for each edge, the total of the samples above it. So a
// stretch of any length is summed up by one subtraction.
pub type Core {
  pub readonly samples: List<Sample>,
  recovered_above: List<Int>,
  hardness_above: List<Total>,
  fractures_above: List<Total>,
  copper_above: List<Total>,
}
  claim @samples.size > 0 and sample.is_unbroken(@samples)
  claim is_running_recovery(@recovered_above, @samples)
  claim is_running_total(@hardness_above, @samples, :hardness)
  claim is_running_total(@fractures_above, @samples, :fractures)
  claim is_running_total(@copper_above, @samples, :copper)

pub spec fn measured_length(samples: [Sample], measure: Measure) -> Int {
  samples.sum(one => if one.reading(measure) is none { 0 } else { one.bottom - one.top })
}

pub spec fn weighted_sum(samples: [Sample], measure: Measure) -> Int {
  samples.sum(one => if one.reading(measure) is some(value) {
    value.units * (one.bottom - one.top)
  } else {
    0
  })
}

// An average is rounded down, to a millionth. There's none if nothing was measured.
pub spec fn is_average(average: Reading?, samples: [Sample], measure: Measure) -> Bool {
  length = measured_length(samples, measure)
  if average is some(value) {
    length != 0 and value.units == weighted_sum(samples, measure) / length
  } else {
    length == 0
  }
}

spec fn is_running_recovery(totals: [Int], samples: [Sample]) -> Bool {
  totals.size == samples.size + 1
    and every edge, total in totals { total == samples[..edge].sum(one => one.recovered) }
}

spec fn is_running_total(totals: [Total], samples: [Sample], measure: Measure) -> Bool {
  totals.size == samples.size + 1 and every edge, total in totals {
    total.length == measured_length(samples[..edge], measure)
      and total.weighted == weighted_sum(samples[..edge], measure)
  }
}

pub fn Core.new(take samples: List<Sample>) -> Core {
  proved require samples.size > 0 and sample.is_unbroken(samples)
  claim result.samples == old samples

  Core {
    recovered_above: running_recovery(samples),
    hardness_above: running_totals(samples, :hardness),
    fractures_above: running_totals(samples, :fractures),
    copper_above: running_totals(samples, :copper),
    samples,
  }
}

fn running_recovery(samples: [Sample]) -> List<Int> {
  claim is_running_recovery(result, samples)

  var totals: List<Int> = [0]
  for at, one in samples { totals.push(totals[at] + one.recovered) }

  totals
}

fn running_totals(samples: [Sample], measure: Measure) -> List<Total> {
  claim is_running_total(result, samples, measure)

  var totals: List<Total> = [Total {}]
  for at, one in samples {
    var total = totals[at]
    if one.reading(measure) is some(value) {
      total.length += one.length()
      total.weighted += i128(value.units) * one.length()
    }

    totals.push(total)
  }

  totals
}

pub fn Core.whole(self) -> Span {
  claim @samples[result.start..result.end] == @samples

  Span { start: 0, end: @samples.size }
}

pub fn Core.depth(self, edge: Size) -> Cm {
  require edge <= @samples.size
  claim if edge < @samples.size { result == @samples[edge].top }
  claim if edge > 0 { result == @samples[edge - 1].bottom }

  if edge == 0 { @samples[0].top } else { @samples[edge - 1].bottom }
}

// It's none unless a sample begins or ends at exactly this depth.
pub fn Core.edge_at(self, depth: Cm) -> Size? {
  claim if result is some(found) {
    found <= @samples.size and @depth(found) == depth
  } else {
    every one in @samples { one.top != depth and one.bottom != depth }
  }

  edge = @samples.partition_point(one => one.top < depth)
  if @depth(edge) == depth { edge } else { none }
}

pub fn Core.thickness(self, span: Span) -> Cm {
  require span.end <= @samples.size
  claim result == @samples[span.end - 1].bottom - @samples[span.start].top

  @depth(span.end) - @depth(span.start)
}

pub fn Core.recovered(self, span: Span) -> Cm {
  require span.end <= @samples.size
  claim result == @samples[span.start..span.end].sum(one => one.recovered)

  @recovered_above[span.end] - @recovered_above[span.start]
}

pub fn Core.total(self, span: Span, measure: Measure) -> Total {
  require span.end <= @samples.size
  claim result.length == measured_length(@samples[span.start..span.end], measure)
  claim result.weighted == weighted_sum(@samples[span.start..span.end], measure)

  proof totals_add_up(@samples[..span.end], span.start, measure)
  above = match measure {
    :hardness => @hardness_above[..]
    :fractures => @fractures_above[..]
    :copper => @copper_above[..]
  }

  Total {
    length: above[span.end].length - above[span.start].length,
    weighted: above[span.end].weighted - above[span.start].weighted,
  }
}

pub fn Core.average(self, span: Span, measure: Measure) -> Reading? {
  require span.end <= @samples.size
  spec inside = @samples[span.start..span.end]
  claim is_average(result, inside, measure)

  total = @total(span, measure)
  if total.length == 0 { none } else { Reading.units(Int(total.weighted / total.length)) }
}

// Missing core can't dilute a grade, or make one up: an average lies between the lowest and the
// highest of the readings that were really taken.
pub proof fn average_is_within_readings(
  average: Reading,
  samples: [Sample],
  measure: Measure,
  low: Int,
  high: Int,
) {
  require is_average(average, samples, measure)
  require every one in samples {
    if one.reading(measure) is some(value) { low <= value.units <= high }
  }

  claim low <= average.units <= high

  weighted_sum_bounds(samples, measure, low, high)
}

proof fn weighted_sum_bounds(samples: [Sample], measure: Measure, low: Int, high: Int) {
  require every one in samples {
    if one.reading(measure) is some(value) { low <= value.units <= high }
  }

  spec length = measured_length(samples, measure)
  claim length >= 0 and low * length <= weighted_sum(samples, measure) <= high * length

  if samples.size > 0 {
    weighted_sum_bounds(samples[..samples.size - 1], measure, low, high)
  }
}

proof fn totals_add_up(samples: [Sample], edge: Size, measure: Measure) {
  require edge <= samples.size
  claim measured_length(samples, measure)
    == measured_length(samples[..edge], measure) + measured_length(samples[edge..], measure)
  claim weighted_sum(samples, measure)
    == weighted_sum(samples[..edge], measure) + weighted_sum(samples[edge..], measure)
}

// No zone is credited with more core than was drilled.
pub proof fn recovery_is_within_thickness(hole: Core, span: Span) {
  require span.end <= hole.samples.size
  claim hole.recovered(span) <= hole.thickness(span)

  recovery_bound(hole.samples[span.start..span.end])
}

proof fn recovery_bound(samples: [Sample]) {
  require samples.size > 0 and sample.is_unbroken(samples)
  claim samples.sum(one => one.recovered) <= samples[samples.size - 1].bottom - samples[0].top

  if samples.size > 1 { recovery_bound(samples[..samples.size - 1]) }
}
