// The engineer's decisions, and the zones that they make. The rules about zones are kept here, so
// they hold whatever is proposed.
import ./core { Core, Span }
import ./sample { Cm, Sample }

part zoning_proofs

pub type Verdict = accepted | refused

// What one change did to the decision at an edge, which is enough to take it back. If it moved a
// boundary there, it also left `moved_from` undecided.
pub data Change { edge: Size, was: Verdict?, now: Verdict?, moved_from: Size? = none }

pub data HoleTooShort { length: Cm }

// `resumed` has the boundaries that she began with. `changes` are those that she has made since and
// hasn't taken back, oldest first, and `decisions` is what they leave.
pub type Zoning {
  pub readonly hole: Frozen<Core>,
  pub readonly min_thickness: Cm,
  pub readonly resumed: List<Size> = [],
  pub readonly changes: List<Change> = [],
  pub readonly decisions: Map<Size, Verdict> = Map(),
}
  claim every edge: Size {
    @decisions.get(edge) == @start().verdict_after(@changes, edge)
  }
  claim @start().is_sound(@changes)
  claim every edge, _ in @decisions { 0 < edge < @hole.samples.size }
  claim every upper in 0..@hole.samples.size {
    every lower in upper + 1..=@hole.samples.size {
      if @is_boundary(upper) and @is_boundary(lower) { @distance(upper, lower) >= @min_thickness }
    }
  }
  claim every method {
    @hole == old @hole and @min_thickness == old @min_thickness and @resumed == old @resumed
  }

pub fn Zoning.new(take hole: Core, min_thickness: Cm) -> Zoning {
  claim succeeds == ((old hole).thickness((old hole).whole()) >= min_thickness)
  claim if succeeds {
    result.hole.samples == (old hole).samples
      and result.decisions.is_empty()
      and result.changes.is_empty()
      and result.min_thickness == min_thickness
  }

  length = hole.thickness(hole.whole())
  if length < min_thickness { fail HoleTooShort { length } }
  Zoning { hole: Frozen.of(hole), min_thickness }
}

// The same hole and minimum, starting again from these zones, with no change to take back.
pub fn Zoning.resumed_with(self, zones: [Span]) -> Zoning {
  proved require covers(zones, @hole.samples.size)
  proved require every zone in zones {
    zone.end <= @hole.samples.size and @distance(zone.start, zone.end) >= @min_thickness
  }

  claim result.hole == @hole and result.min_thickness == @min_thickness
  claim result.changes.is_empty() and result.resumed.size == zones.size - 1
  claim every at, edge in result.resumed { edge == zones[at].end }

  resumed = zones[1..].map(zone => zone.start)
  proof resuming_is_allowed(Start { ..@start(), resumed }, zones)
  var decisions = Map<Size, Verdict>()
  for at, edge in resumed {
    invariant every other: Size { decisions.get(other) == first_verdict(resumed[..at], other) }

    decisions[edge] = :accepted
  }

  Zoning { hole: @hole, min_thickness: @min_thickness, resumed, decisions }
}

// This replaces any refusal at the edge.
pub fn Zoning.accept(edit self, edge: Size) {
  proved require @has_room(edge, moved_from: none)
  claim @has_set(old self, edge, :accepted)

  change = Change { edge, was: @verdict(edge), now: :accepted }
  proof room_is_enough(self, change)
  @apply(change)
}

pub fn Zoning.refuse(edit self, edge: Size) {
  proved require edge < @hole.samples.size and not @is_decided(edge)
  claim @has_set(old self, edge, :refused)

  @apply(Change { edge, was: none, now: :refused })
}

pub fn Zoning.take_out(edit self, edge: Size) {
  proved require @verdict(edge) is not none
  claim @has_set(old self, edge, none)

  @apply(Change { edge, was: @verdict(edge), now: none })
}

// This replaces any refusal at `to`.
pub fn Zoning.move(edit self, from: Size, to: Size) {
  proved require @verdict(from) == :accepted and to != from and @has_room(to, moved_from: from)
  claim @has_moved(old self, from, to)

  change = Change { edge: to, was: @verdict(to), now: :accepted, moved_from: from }
  proof room_is_enough(self, change)
  @apply(change)
}

fn Zoning.apply(edit self, change: Change) {
  proved require @start().is_sound(@changes + [change])

  if change.moved_from is some(origin) { set(edit @decisions, origin, none) }
  set(edit @decisions, change.edge, change.now)
  @changes.push(change)
}

// Takes back the latest change, and returns it.
pub fn Zoning.undo(edit self) -> Change? {
  claim result == (old @changes).last()
  claim if result is none { identical(self, old self) } else { (old self).follows(self) }

  change = try @changes.pop()
  set(edit @decisions, change.edge, change.was)
  if change.moved_from is some(origin) { set(edit @decisions, origin, :accepted) }
  change
}

fn set(edit decisions: Map<Size, Verdict>, edge: Size, verdict: Verdict?) {
  if verdict is some(given) { decisions[edge] = given } else { decisions.swap_remove(edge) }
}

// It's none if the edge is undecided.
pub fn Zoning.verdict(self, edge: Size) -> Verdict? { @decisions.get(edge) }

pub fn Zoning.can_accept(self, edge: Size, moved_from: Size? = none) -> Bool {
  require if moved_from is some(origin) { @verdict(origin) == :accepted }
  claim result == @has_room(edge, moved_from)

  0 < edge < @hole.samples.size
    and @is_clear_of(edge, 0)
    and @is_clear_of(edge, @hole.samples.size)
    and @decisions.all((other, verdict) => {
      verdict is :refused or moved_from == other or @is_clear_of(edge, other)
    })
}

// There's room for a zone between the two edges.
fn Zoning.is_clear_of(self, edge: Size, other: Size) -> Bool {
  require edge <= @hole.samples.size and other <= @hole.samples.size
  claim result
    == (other != edge and @distance(min(edge, other), max(edge, other)) >= @min_thickness)

  other != edge and @hole.depth(max(edge, other)) - @hole.depth(min(edge, other)) >= @min_thickness
}

pub fn Zoning.edges(self, verdict: Verdict) -> List<Size> {
  @decisions.filter_map((edge, given) => if given == verdict { some(edge) } else { none })
}

// From the nearest boundary above the edge to the nearest below it, past any refusals.
pub fn Zoning.around(self, edge: Size) -> Span {
  require 0 < edge < @hole.samples.size
  claim result.start < edge < result.end <= @hole.samples.size
  claim @is_boundary(result.start) and @is_boundary(result.end)
  claim every other in result.start + 1..result.end { other == edge or not @is_boundary(other) }

  accepted = @edges(:accepted)
  Span {
    start: accepted.filter(other => other < edge).max() else 0,
    end: accepted.filter(other => other > edge).min() else @hole.samples.size,
  }
}

// The zones, from the top down.
pub fn Zoning.zones(self) -> List<Span> {
  claim covers(result, @hole.samples.size)
  claim every zone in result {
    zone.end <= @hole.samples.size and @distance(zone.start, zone.end) >= @min_thickness
  }

  // Zones meet at the accepted boundaries, and nowhere else.
  claim every zone in result { @is_boundary(zone.start) and @is_boundary(zone.end) }
  claim every zone in result {
    every edge in zone.start + 1..zone.end { not @is_boundary(edge) }
  }

  divide(@hole.samples.size, @edges(:accepted))
}

// The stretches to search. A refusal divides them too, so that the change in the rock there doesn't
// come back as a proposal a few samples away.
pub fn Zoning.stretches(self) -> List<Span> {
  claim covers(result, @hole.samples.size)
  claim every stretch in result { @is_stretch(stretch) }
  claim every span: Span {
    if @is_stretch(span) { result.has(span) }
  }

  divide(@hole.samples.size, @decisions.keys())
}

fn divide(end: Size, cuts: [Size]) -> List<Span> {
  proved require end > 0 and every cut in cuts { cut < end }
  claim covers(result, end)
  claim every span in result { is_piece(span, end, cuts) }
  claim every span: Span {
    if is_piece(span, end, cuts) { result.has(span) }
  }

  sorted = cuts.sorted()
  var spans = List<Span>(), start: Size = 0
  for at, cut in sorted {
    invariant start == if at == 0 { 0 } else { sorted[at - 1] }
    invariant if start == 0 { spans.is_empty() } else { covers(spans, start) }
    invariant every span in spans { is_piece(span, end, cuts) }
    invariant every span: Span {
      if is_piece(span, end, cuts) and span.end <= start { spans.has(span) }
    }

    if cut > start { spans.push(Span { start, end: cut }) }
    start = cut
  }

  spans.push(Span { start, end })
  spans
}

spec fn is_piece(span: Span, end: Int, cuts: [Size]) -> Bool {
  span.end <= end
    and (span.start == 0 or cuts.has(span.start))
    and (span.end == end or cuts.has(span.end))
    and every cut in cuts { not (span.start < cut < span.end) }
}

// The rest is the terms that claims use for a zoning, here and in other modules.

// Just one change has been made since `earlier`.
pub spec fn Zoning.follows(self, earlier: Zoning) -> Bool {
  @changes.last() is some(latest) and @changes == earlier.changes + [latest]
}

// The one change since `earlier` left this verdict at the edge, and touched no other.
pub spec fn Zoning.has_set(self, earlier: Zoning, edge: Int, verdict: Verdict?) -> Bool {
  @follows(earlier) and every other: Size {
    @verdict(other) == if other == edge { verdict } else { earlier.verdict(other) }
  }
}

// The one change since `earlier` moved a boundary between these edges, and touched no other.
pub spec fn Zoning.has_moved(self, earlier: Zoning, from: Size, to: Size) -> Bool {
  @follows(earlier)
    and earlier.verdict(from) == :accepted
    and @verdict(from) is none
    and @verdict(to) == :accepted
    and every other: Size {
      other == from or other == to or @verdict(other) == earlier.verdict(other)
    }
}

// The ends of the hole count as boundaries.
pub spec fn Zoning.is_boundary(self, edge: Size) -> Bool {
  edge == 0 or edge == @hole.samples.size or @verdict(edge) == :accepted
}

pub spec fn Zoning.distance(self, upper: Int, lower: Int) -> Int {
  @hole.samples[lower - 1].bottom - @hole.samples[upper].top
}

// A boundary at this edge would be inside the hole, and at least the minimum thickness from every
// other. If it's one that is being moved, it doesn't get in its own way.
pub spec fn Zoning.has_room(self, edge: Int, moved_from: Size?) -> Bool {
  0 < edge < @hole.samples.size and every other in 0..=@hole.samples.size {
    if moved_from != other and @is_boundary(other) {
      other != edge and @distance(min(edge, other), max(edge, other)) >= @min_thickness
    }
  }
}

// Nothing has been accepted or refused inside the stretch.
pub spec fn Zoning.is_undecided(self, stretch: Span) -> Bool {
  stretch.end <= @hole.samples.size
    and every edge, _ in @decisions { not (stretch.start < edge < stretch.end) }
}

// The ends of the hole count as decided.
pub spec fn Zoning.is_decided(self, edge: Size) -> Bool {
  edge == 0 or edge == @hole.samples.size or @decisions.has(edge)
}

// The span runs from one decision to the next.
pub spec fn Zoning.is_stretch(self, span: Span) -> Bool {
  @is_decided(span.start) and @is_decided(span.end) and @is_undecided(span)
}

// The spans run from edge 0 to edge `end`, with no gap and no overlap.
pub spec fn covers(spans: [Span], end: Int) -> Bool {
  spans.size > 0
    and spans[0].start == 0
    and spans[spans.size - 1].end == end
    and every at in 1..spans.size { spans[at - 1].end == spans[at].start }
}
