// The queue of proposals, which is worked out again after each of the engineer's decisions.
import ./contrast { Proposal, Scale }
import ./core { Span }
import ./sample { Cm }
import ./zoning { Decision, Zoning }

pub table Direction | step: Int {
  up                | -1
  down              | 1
}

// Why a boundary can't be shifted.
pub type Obstacle = no_proposal | too_thin | end_of_stretch

// `queue` has at most one proposal for each stretch, and the first is the one under review. `shift`
// is how many samples she has moved that one down the hole.
pub type Review {
  pub readonly zoning: Zoning,
  scale: Scale,
  pub readonly queue: List<Proposal>,
  pub readonly shift: Int = 0,
}
  // No proposal is at a depth that has been decided, reaches across one, or makes a thin zone.
  claim every proposal in @queue { is_open(@zoning, proposal) }
  claim every proposal in @queue { proposal.strength <= @queue[0].strength }
  claim if @queue.first() is some(first) {
    first.stretch.start < first.edge + @shift < first.stretch.end
      and @zoning.has_room(first.edge + @shift)
  }
  claim every method {
    @zoning.hole == old @zoning.hole and @zoning.min_thickness == old @zoning.min_thickness
  }

pub fn Review.new(take start: Zoning) -> Review {
  claim result.zoning == old start and result.shift == 0

  scale = Scale.new(start.hole)
  Review { queue: proposals(start, scale), zoning: start, scale }
}

fn proposals(current: Zoning, scale: Scale) -> List<Proposal> {
  claim every proposal in result { is_open(current, proposal) }
  claim every proposal in result { proposal.strength <= result[0].strength }

  var found = List<Proposal>()
  for stretch in current.stretches() {
    best = contrast.propose(current.hole, scale, stretch, current.min_thickness) else continue
    proof room_in_stretch_is_enough(current, stretch, best.edge)
    found.push(best)
  }

  found.sorted_by(proposal => -proposal.strength)
}

spec fn is_open(current: Zoning, proposal: Proposal) -> Bool {
  current.is_undecided(proposal.stretch)
    and proposal.stretch.start < proposal.edge < proposal.stretch.end
    and current.has_room(proposal.edge)
}

// The proposal under review, as she has shifted it.
pub fn Review.current(self) -> Proposal? {
  claim (result is none) == @queue.is_empty()
  claim if result is some(shown) {
    shown.stretch == @queue[0].stretch and shown.edge == @queue[0].edge + @shift
  }

  first = try @queue.first()
  edge = first.edge + @shift
  Proposal { ..first, edge, strength: contrast.strength(@zoning.hole, @scale, first.stretch, edge) }
}

pub fn Review.accept(edit self) {
  require not @queue.is_empty()
  spec edge = (old @queue)[0].edge + old @shift
  claim @zoning.decisions == old @zoning.decisions + [Decision { edge, verdict: :accepted }]
  claim @shift == 0

  @zoning.accept(@queue[0].edge + @shift)
  (@queue, @shift) = (proposals(@zoning, @scale), 0)
}

// Refuses the boundary where it was proposed. If it were refused where she had shifted it, the
// change in the rock would still be there to find.
pub fn Review.refuse(edit self) {
  require not @queue.is_empty()
  spec edge = (old @queue)[0].edge
  claim @zoning.decisions == old @zoning.decisions + [Decision { edge, verdict: :refused }]
  claim @shift == 0

  @zoning.refuse(@queue[0].edge)
  (@queue, @shift) = (proposals(@zoning, @scale), 0)
}

// Takes back the latest decision, and returns it.
pub fn Review.undo(edit self) -> Decision? {
  claim old @zoning.decisions
    == if result is some(last) { @zoning.decisions + [last] } else { @zoning.decisions }
  claim (result is none) == (old @zoning.decisions).is_empty()
  claim @shift == 0

  undone = @zoning.undo()
  (@queue, @shift) = (proposals(@zoning, @scale), 0)
  undone
}

// Moves the proposal under review by one sample.
pub fn Review.move(edit self, direction: Direction) {
  claim @zoning == old @zoning and @queue == old @queue
  claim @shift == old @shift + if succeeds { direction.step } else { 0 }

  // A shift only fails for one of these reasons, and gives the right one.
  claim if (old @queue).first() is some(proposal) {
    target = proposal.edge + old @shift + direction.step
    if target == proposal.stretch.start or target == proposal.stretch.end {
      fails :end_of_stretch
    } else if @zoning.has_room(target) {
      succeeds
    } else {
      fails :too_thin
    }
  } else {
    fails :no_proposal
  }

  first = @queue.first() else fail Obstacle.no_proposal
  edge = first.edge + @shift + direction.step
  if not (first.stretch.start < edge < first.stretch.end) { fail Obstacle.end_of_stretch }
  if not @zoning.can_accept(edge) { fail Obstacle.too_thin }
  @shift += direction.step
}

// Every boundary is at an end of the stretch or beyond it.
proof fn room_in_stretch_is_enough(current: Zoning, stretch: Span, edge: Size) {
  require current.is_undecided(stretch)
  require contrast.leaves_room(current.hole, stretch, edge, current.min_thickness)
  claim current.has_room(edge)

  spec samples = current.hole.samples
  prove every other in 0..=stretch.start { samples[other].top <= samples[stretch.start].top } by {
    sample.goes_down(samples, other, stretch.start)
  }

  // In the same way, a boundary below the stretch is no nearer than its bottom.
  prove every other in stretch.end..=samples.size {
    samples[stretch.end - 1].bottom <= samples[other - 1].bottom
  } by {
    sample.goes_down(samples, stretch.end - 1, other - 1)
  }
}
