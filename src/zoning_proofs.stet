// Why any number of changes can be taken back: the zones were allowed at the start, and after each
// change. None of this runs.
part of zoning

// What a review began with, which no change alters.
spec data Start { samples: List<Sample>, min_thickness: Int, resumed: List<Size> }

spec fn Zoning.start(self) -> Start {
  Start { samples: @hole.samples, min_thickness: @min_thickness, resumed: @resumed }
}

spec fn first_verdict(resumed: [Size], edge: Int) -> Verdict? {
  if any kept in resumed { kept == edge } { :accepted } else { none }
}

spec fn Start.verdict_after(self, changes: [Change], edge: Int) -> Verdict? {
  latest = changes.last() else return first_verdict(@resumed, edge)
  if edge == latest.edge { return latest.now }
  if latest.moved_from == edge { return none }
  @verdict_after(changes[..changes.size - 1], edge)
}

// Each change knows what it replaced, and left zones that are allowed.
spec fn Start.is_sound(self, changes: [Change]) -> Bool {
  if not @allows_zones_after(changes) { return false }
  latest = changes.last() else return true
  earlier = changes[..changes.size - 1]
  latest.was == @verdict_after(earlier, latest.edge)
    and (if latest.moved_from is some(origin) { @verdict_after(earlier, origin) == :accepted })
    and @is_sound(earlier)
}

// Every decision is inside the hole, and no two boundaries are closer than the minimum.
spec fn Start.allows_zones_after(self, changes: [Change]) -> Bool {
  (every edge: Size {
    @verdict_after(changes, edge) is none or 0 < edge < @samples.size
  })
    and every upper in 0..@samples.size {
      every lower in upper + 1..=@samples.size {
        if (upper == 0 or @verdict_after(changes, upper) == :accepted)
            and (lower == @samples.size or @verdict_after(changes, lower) == :accepted) {
          @samples[lower - 1].bottom - @samples[upper].top >= @min_thickness
        }
      }
    }
}

// If a change accepts or moves a boundary, only that one needs room.
proof fn room_is_enough(current: Zoning, change: Change) {
  require change.now == :accepted and current.has_room(change.edge, change.moved_from)
  require if change.moved_from is some(origin) { current.verdict(origin) == :accepted }
  claim current.start().allows_zones_after(current.changes + [change])

  keeps_other_verdicts(current.start(), current.changes, change)
}

proof fn keeps_other_verdicts(start: Start, changes: [Change], change: Change) {
  claim every edge: Size {
    verdict = start.verdict_after(changes + [change], edge)
    if edge == change.edge {
      verdict == change.now
    } else if change.moved_from == edge {
      verdict is none
    } else {
      verdict == start.verdict_after(changes, edge)
    }
  }
}

// A review may begin with the boundaries between zones that cover the hole, if none is too thin.
proof fn resuming_is_allowed(start: Start, zones: [Span]) {
  spec samples = start.samples

  require sample.is_unbroken(samples) and covers(zones, samples.size)
  require are_thick_enough(zones, samples, start.min_thickness)
  require start.resumed.size == zones.size - 1
  require every at, edge in start.resumed { edge == zones[at + 1].start }

  claim start.allows_zones_after([])

  boundaries_are_apart(zones, samples, start.min_thickness)
}

spec fn are_thick_enough(zones: [Span], samples: [Sample], min_thickness: Int) -> Bool {
  every zone in zones {
    zone.end <= samples.size
      and samples[zone.end - 1].bottom - samples[zone.start].top >= min_thickness
  }
}

// If each zone is thick enough, so is any run of them.
proof fn boundaries_are_apart(zones: [Span], samples: [Sample], min_thickness: Int) {
  require sample.is_unbroken(samples) and covers(zones, samples.size)
  require are_thick_enough(zones, samples, min_thickness)
  claim every upper in zones {
    every lower in zones {
      if upper.start < lower.end {
        samples[lower.end - 1].bottom - samples[upper.start].top >= min_thickness
      }
    }
  }

  prove every later in 0..zones.size {
    every earlier in 0..later { zones[earlier].end <= zones[later].start }
  }

  prove every later in 0..zones.size {
    every earlier in 0..=later {
      samples[zones[earlier].end - 1].bottom <= samples[zones[later].end - 1].bottom
    }
  } by {
    sample.goes_down(samples, zones[earlier].end - 1, zones[later].end - 1)
  }
}
