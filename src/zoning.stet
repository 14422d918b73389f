// The engineer's decisions, and the zones that they make. The rules about zones are kept here, so
// they hold whatever is proposed.
import ./core { Core, Span }
import ./sample { Cm, Sample }

pub type Verdict = accepted | refused
pub data Decision { edge: Size, verdict: Verdict }

pub data HoleTooShort { length: Cm }

// `decisions` has the oldest first.
pub type Zoning {
  pub readonly hole: Frozen<Core>,
  pub readonly min_thickness: Cm,
  pub readonly decisions: List<Decision>,
}
  claim every decision in @decisions { 0 < decision.edge < @hole.samples.size }
  claim every upper in 0..@hole.samples.size {
    every lower in upper + 1..=@hole.samples.size {
      if @is_boundary(upper) and @is_boundary(lower) { @distance(upper, lower) >= @min_thickness }
    }
  }
  claim every method { @hole == old @hole and @min_thickness == old @min_thickness }

// The ends of the hole count as boundaries.
pub spec fn Zoning.is_boundary(self, edge: Int) -> Bool {
  edge == 0
    or edge == @hole.samples.size
    or any decision in @decisions { decision.edge == edge and decision.verdict is :accepted }
}

pub spec fn Zoning.distance(self, upper: Int, lower: Int) -> Int {
  @hole.samples[lower - 1].bottom - @hole.samples[upper].top
}

// Nothing has been accepted or refused inside the stretch.
pub spec fn Zoning.is_undecided(self, stretch: Span) -> Bool {
  stretch.end <= @hole.samples.size
    and every decision in @decisions { not (stretch.start < decision.edge < stretch.end) }
}

// The ends of the hole count as decided.
pub spec fn Zoning.is_decided(self, edge: Int) -> Bool {
  edge == 0 or edge == @hole.samples.size or any decision in @decisions { decision.edge == edge }
}

// The span runs from one decision to the next.
pub spec fn Zoning.is_stretch(self, span: Span) -> Bool {
  @is_decided(span.start) and @is_decided(span.end) and @is_undecided(span)
}

// The spans run from edge 0 to edge `end`, with no gap and no overlap.
pub spec fn covers(spans: [Span], end: Int) -> Bool {
  spans.size > 0
    and spans[0].start == 0
    and spans[spans.size - 1].end == end
    and every at in 1..spans.size { spans[at - 1].end == spans[at].start }
}

pub fn Zoning.new(take hole: Core, min_thickness: Cm) -> Zoning {
  claim succeeds == ((old hole).thickness((old hole).whole()) >= min_thickness)
  claim if succeeds {
    result.hole.samples == (old hole).samples
      and result.decisions.is_empty()
      and result.min_thickness == min_thickness
  }

  length = hole.thickness(hole.whole())
  if length < min_thickness { fail HoleTooShort { length } }
  Zoning { hole: Frozen.of(hole), min_thickness, decisions: [] }
}

pub fn Zoning.accept(edit self, edge: Size) {
  proved require 0 < edge < @hole.samples.size and @has_room(edge)
  claim @decisions == old @decisions + [Decision { edge, verdict: :accepted }]

  @decisions.push(Decision { edge, verdict: :accepted })
}

pub fn Zoning.refuse(edit self, edge: Size) {
  proved require 0 < edge < @hole.samples.size
  claim @decisions == old @decisions + [Decision { edge, verdict: :refused }]

  @decisions.push(Decision { edge, verdict: :refused })
}

// Takes back the latest decision, and returns it.
pub fn Zoning.undo(edit self) -> Decision? { @decisions.pop() }

// A boundary at this edge would be at least the minimum thickness from every other.
pub spec fn Zoning.has_room(self, edge: Int) -> Bool {
  every other in 0..=@hole.samples.size {
    if other != edge and @is_boundary(other) {
      @distance(min(edge, other), max(edge, other)) >= @min_thickness
    }
  }
}

pub fn Zoning.can_accept(self, edge: Size) -> Bool {
  require 0 < edge < @hole.samples.size
  claim result == @has_room(edge)

  @is_clear_of(edge, 0)
    and @is_clear_of(edge, @hole.samples.size)
    and @decisions.all(
      decision => decision.verdict is :refused or @is_clear_of(edge, decision.edge)
    )
}

fn Zoning.is_clear_of(self, edge: Size, other: Size) -> Bool {
  require edge <= @hole.samples.size and other <= @hole.samples.size
  claim result == (other == edge or @distance(min(edge, other), max(edge, other)) >= @min_thickness)

  other == edge or @hole.depth(max(edge, other)) - @hole.depth(min(edge, other)) >= @min_thickness
}

pub fn Zoning.edges(self, verdict: Verdict) -> List<Size> {
  @decisions.filter(decision => decision.verdict == verdict).map(decision => decision.edge)
}

// The zones, from the top down.
pub fn Zoning.zones(self) -> List<Span> {
  claim covers(result, @hole.samples.size)
  claim every zone in result {
    zone.end <= @hole.samples.size and @distance(zone.start, zone.end) >= @min_thickness
  }

  // Zones meet at the accepted boundaries, and nowhere else.
  claim every zone in result { @is_boundary(zone.start) and @is_boundary(zone.end) }
  claim every zone in result {
    every edge in zone.start + 1..zone.end { not @is_boundary(edge) }
  }

  divide(@hole.samples.size, @edges(:accepted))
}

// The stretches to search. A refusal divides them too, so that the change in the rock there doesn't
// come back as a proposal a few samples away.
pub fn Zoning.stretches(self) -> List<Span> {
  claim covers(result, @hole.samples.size)
  claim every stretch in result { @is_stretch(stretch) }
  claim every span: Span {
    if @is_stretch(span) { result.has(span) }
  }

  divide(@hole.samples.size, @decisions.map(decision => decision.edge))
}

fn divide(end: Size, cuts: [Size]) -> List<Span> {
  proved require end > 0 and every cut in cuts { cut < end }
  claim covers(result, end)
  claim every span in result { is_piece(span, end, cuts) }
  claim every span: Span {
    if is_piece(span, end, cuts) { result.has(span) }
  }

  sorted = cuts.sorted()
  var spans = List<Span>(), start: Size = 0
  for at, cut in sorted {
    invariant start == if at == 0 { 0 } else { sorted[at - 1] }
    invariant if start == 0 { spans.is_empty() } else { covers(spans, start) }
    invariant every span in spans { is_piece(span, end, cuts) }
    invariant every span: Span {
      if is_piece(span, end, cuts) and span.end <= start { spans.has(span) }
    }

    if cut > start { spans.push(Span { start, end: cut }) }
    start = cut
  }

  spans.push(Span { start, end })
  spans
}

spec fn is_piece(span: Span, end: Int, cuts: [Size]) -> Bool {
  span.end <= end
    and (span.start == 0 or cuts.has(span.start))
    and (span.end == end or cuts.has(span.end))
    and every cut in cuts { not (span.start < cut < span.end) }
}
