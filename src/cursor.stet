// Where the cursor goes. It's always at an edge where two samples meet.
import ./core { Core }
import ./review { Direction }
import ./sample { Cm, Meters }
import ./zoning { Zoning }

// Where a depth that she typed puts it. That's nowhere, unless the depth is in the hole and in
// whole centimeters.
pub fn landing(hole: Core, typed: Str) -> Size? {
  require hole.samples.size > 1
  claim if Meters.read(typed) is some(depth)
      and hole.samples[0].top <= depth.units <= hole.samples[hole.samples.size - 1].bottom {
    result is some(edge) and is_nearest(hole, edge, depth.units)
  } else {
    result is none
  }

  depth = try Meters.read(typed)?.units
  if depth < hole.depth(0) or depth > hole.depth(hole.samples.size) { return none }
  nearest_edge(hole, depth)
}

// Two samples meet at the edge, and none meet nearer to the depth, or as near and shallower.
spec fn is_nearest(hole: Core, edge: Int, depth: Int) -> Bool {
  0 < edge < hole.samples.size and every other in 1..hole.samples.size {
    miss = (hole.samples[edge].top - depth).abs()
    other_miss = (hole.samples[other].top - depth).abs()
    miss < other_miss or (miss == other_miss and edge <= other)
  }
}

fn nearest_edge(hole: Core, depth: Cm) -> Size {
  require hole.samples.size > 1
  claim is_nearest(hole, result, depth)

  var nearest: Size = 1
  for edge in 2..hole.samples.size {
    if (hole.depth(edge) - depth).abs() < (hole.depth(nearest) - depth).abs() { nearest = edge }
  }

  nearest
}

// One sample away, unless that's an end of the hole.
pub fn next_edge(hole: Core, edge: Size, direction: Direction) -> Size? {
  next = edge + direction.step
  if 0 < next < hole.samples.size { next } else { none }
}

// The nearest decision that way, whether accepted or refused.
pub fn next_decision(current: Zoning, edge: Size, direction: Direction) -> Size? {
  decided = current.decisions.keys()
  match direction {
    :up => decided.filter(other => other < edge).max()
    :down => decided.filter(other => other > edge).min()
  }
}
