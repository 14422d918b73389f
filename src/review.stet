// The queue of proposals, which is worked out again after each of the engineer's changes.
import ./contrast { Boundary, Scale }
import ./core { Span }
import ./sample { Cm }
import ./zoning { Change, Zoning }

pub table Direction | step: Int {
  up                | -1
  down              | 1
}

// Why a boundary can't be shifted.
pub type Obstacle = no_proposal | too_thin | end_of_stretch

// `queue` has at most one proposal for each stretch, and the first is the one under review.
// `shifted_by` is how many samples she has shifted that one down the hole.
pub type Review {
  pub readonly zoning: Zoning,
  scale: Scale,
  pub readonly queue: List<Boundary>,
  pub readonly shifted_by: Int = 0,
}
  // No proposal is at a depth that has been decided, reaches across one, or makes a thin zone.
  claim every proposal in @queue { is_open(@zoning, proposal) }
  // The queue has the best boundary of every stretch, in order, and nothing else.
  claim every proposal in @queue { is_genuine(proposal, @zoning, @scale) }
  claim every stretch: Span {
    if @zoning.is_stretch(stretch) { has_best_of(@queue, stretch, @zoning, @scale) }
  }
  claim is_in_order(@queue)
  claim identical(@scale, Scale.new(@zoning.hole))
  // A shift stays inside the stretch, and leaves the minimum thickness.
  claim if @queue.first() is some(first) {
    first.stretch.start < first.edge + @shifted_by < first.stretch.end
      and @zoning.has_room(first.edge + @shifted_by, moved_from: none)
  }
  claim every method {
    @zoning.hole == old @zoning.hole
      and @zoning.min_thickness == old @zoning.min_thickness
      and @zoning.resumed == old @zoning.resumed
  }

pub fn Review.new(take start: Zoning) -> Review {
  claim result.zoning == old start and result.shifted_by == 0

  scale = Scale.new(start.hole)
  Review { queue: proposals(start, scale), zoning: start, scale }
}

fn proposals(current: Zoning, scale: Scale) -> List<Boundary> {
  claim every proposal in result { is_open(current, proposal) }
  claim every proposal in result { is_genuine(proposal, current, scale) }
  claim every stretch: Span {
    if current.is_stretch(stretch) { has_best_of(result, stretch, current, scale) }
  }

  claim is_in_order(result)

  var found = List<Boundary>()
  stretches = current.stretches()
  for at, stretch in stretches {
    invariant every done in stretches[..at] { has_best_of(found, done, current, scale) }
    invariant every proposal in found { at > 0 and proposal.stretch.end <= stretches[at - 1].end }
    invariant every later in 0..found.size {
      every earlier in 0..later { found[earlier].stretch.end <= found[later].stretch.start }
    }

    best = contrast.propose(current.hole, scale, stretch, current.min_thickness) else continue
    proof room_in_stretch_is_enough(current, stretch, best.edge)
    found.push(best)
  }

  // The sort is stable, which leaves equals in order of depth.
  queue = found.sorted_by(proposal => -proposal.strength)
  prove every stretch in stretches { has_best_of(queue, stretch, current, scale) }
  queue
}

// The proposal could be made in one of her stretches, and has the strength that it says.
spec fn is_genuine(proposal: Boundary, current: Zoning, scale: Scale) -> Bool {
  current.is_stretch(proposal.stretch)
    and contrast.leaves_room(current.hole, proposal.stretch, proposal.edge, current.min_thickness)
    and proposal.strength > 0
    and proposal.strength == contrast.strength(current.hole, scale, proposal.stretch, proposal.edge)
}

// If any boundary in the stretch has some strength, the queue has the best of them.
spec fn has_best_of(queue: [Boundary], stretch: Span, current: Zoning, scale: Scale) -> Bool {
  every edge in stretch.start..stretch.end {
    if contrast.leaves_room(current.hole, stretch, edge, current.min_thickness) {
      if contrast.strength(current.hole, scale, stretch, edge) returns strength {
        strength == 0
          or any best in queue { best.stretch == stretch and is_as_good(best, strength, edge) }
      }
    }
  }
}

// Of two boundaries the stronger is better, and of two that tie, the shallower.
spec fn is_as_good(proposal: Boundary, strength: Int, edge: Int) -> Bool {
  proposal.strength > strength or (proposal.strength == strength and proposal.edge <= edge)
}

// The best comes first, and no stretch is there twice.
spec fn is_in_order(queue: [Boundary]) -> Bool {
  every at, later in queue {
    every earlier in queue[..at] {
      is_as_good(earlier, later.strength, later.edge) and earlier.stretch != later.stretch
    }
  }
}

spec fn is_open(current: Zoning, proposal: Boundary) -> Bool {
  current.is_undecided(proposal.stretch)
    and proposal.stretch.start < proposal.edge < proposal.stretch.end
    and current.has_room(proposal.edge, moved_from: none)
}

// The proposal under review, as she has shifted it.
pub fn Review.current(self) -> Boundary? {
  claim (result is none) == @queue.is_empty()
  claim if result is some(shown) {
    shown.stretch == @queue[0].stretch
      and shown.edge == @queue[0].edge + @shifted_by
      and shown.strength == contrast.strength(@zoning.hole, @scale, shown.stretch, shown.edge)
  }

  first = try @queue.first()
  @boundary(first.stretch, first.edge + @shifted_by)
}

// Any boundary, weighed as a proposal would be.
pub fn Review.boundary(self, stretch: Span, edge: Size) -> Boundary {
  Boundary { stretch, edge, strength: contrast.strength(@zoning.hole, @scale, stretch, edge) }
}

pub fn Review.accept(edit self) {
  require not @queue.is_empty()
  spec edge = (old @queue)[0].edge + old @shifted_by
  claim @zoning.has_set(old @zoning, edge, :accepted)
  claim @shifted_by == 0

  @place(@queue[0].edge + @shifted_by)
}

// Refuses the boundary where it was proposed. If it were refused where she had shifted it, the
// change in the rock would still be there to find.
pub fn Review.refuse(edit self) {
  require not @queue.is_empty()
  spec edge = (old @queue)[0].edge
  claim @zoning.has_set(old @zoning, edge, :refused)
  claim @shifted_by == 0

  @apply(:refuse(@queue[0].edge))
}

// Accepts a boundary at this edge, whether or not it was proposed.
pub fn Review.place(edit self, edge: Size) {
  proved require @zoning.has_room(edge, moved_from: none)
  claim @zoning.has_set(old @zoning, edge, :accepted) and @shifted_by == 0

  @apply(:accept(edge))
}

pub fn Review.take_out(edit self, edge: Size) {
  require @zoning.verdict(edge) is not none
  claim @zoning.has_set(old @zoning, edge, none) and @shifted_by == 0

  @apply(:take_out(edge))
}

pub fn Review.move(edit self, from: Size, to: Size) {
  require @zoning.verdict(from) == :accepted
    and to != from
    and @zoning.can_accept(to, moved_from: from)
  claim @zoning.has_moved(old @zoning, from, to) and @shifted_by == 0

  @apply(:move(from, to))
}

// Takes back the latest change, and returns it.
pub fn Review.undo(edit self) -> Change? {
  claim if result is not none { (old @zoning).follows(@zoning) }
  claim result == (old @zoning.changes).last()
  claim if result is none { identical(self, old self) } else { @shifted_by == 0 }

  undone = try @zoning.changes.last()
  @apply(:undo)
  undone
}

type Action = accept(Size) | refuse(Size) | take_out(Size) | move(from: Size, to: Size) | undo

// The zoning only changes here, since the queue has to be worked out again each time.
fn Review.apply(edit self, action: Action) {
  proved require match action {
    :accept(edge) => @zoning.has_room(edge, moved_from: none)
    :refuse(edge) => @queue.first()?.edge == edge
    :take_out(edge) => @zoning.verdict(edge) is not none
    :move(from, to) =>
      @zoning.verdict(from) == :accepted and to != from and @zoning.has_room(to, moved_from: from)
    :undo => true
  }

  match action {
    :accept(edge) => @zoning.accept(edge)
    :refuse(edge) => @zoning.refuse(edge)
    :take_out(edge) => @zoning.take_out(edge)
    :move(from, to) => @zoning.move(from, to)
    :undo => _ = @zoning.undo()
  }

  (@queue, @shifted_by) = (proposals(@zoning, @scale), 0)
}

// Shifts the proposal under review by one sample.
pub fn Review.shift(edit self, direction: Direction) {
  claim @zoning == old @zoning and @queue == old @queue
  claim @shifted_by == old @shifted_by + if succeeds { direction.step } else { 0 }

  // A shift only fails for one of these reasons, and gives the right one.
  claim if (old @queue).first() is some(proposal) {
    target = proposal.edge + old @shifted_by + direction.step
    if target == proposal.stretch.start or target == proposal.stretch.end {
      fails :end_of_stretch
    } else if @zoning.has_room(target, moved_from: none) {
      succeeds
    } else {
      fails :too_thin
    }
  } else {
    fails :no_proposal
  }

  first = @queue.first() else fail Obstacle.no_proposal
  edge = first.edge + @shifted_by + direction.step
  if not (first.stretch.start < edge < first.stretch.end) { fail Obstacle.end_of_stretch }
  if not @zoning.can_accept(edge) { fail Obstacle.too_thin }
  @shifted_by += direction.step
}

pub fn Review.unshift(edit self) { @shifted_by = 0 }

// No boundary that's left, in any stretch, is stronger than the one that she's offered, or as
// strong and shallower. So the queue is only empty when none that's left has any strength.
pub proof fn strongest_is_offered(review: Review, stretch: Span, edge: Size, strength: Int) {
  spec hole = review.zoning.hole

  require review.zoning.is_stretch(stretch)
  require contrast.leaves_room(hole, stretch, edge, review.zoning.min_thickness)
  require strength == contrast.strength(hole, Scale.new(hole), stretch, edge) and strength > 0

  claim review.queue.first() is some(offered)
    and (offered.strength > strength or (offered.strength == strength and offered.edge <= edge))
}

// The decisions and the proposals depend only on what she began with, and the changes that stand.
// Each undo drops just the latest, so any number of them bring back exactly what she had before.
pub proof fn undo_is_exact(before: Review, after: Review) {
  require after.zoning.resumed == before.zoning.resumed
  require after.zoning.changes == before.zoning.changes
  require after.zoning.hole == before.zoning.hole
  require after.zoning.min_thickness == before.zoning.min_thickness
  claim every edge: Size { after.zoning.verdict(edge) == before.zoning.verdict(edge) }
  claim after.queue == before.queue

  prove every proposal in before.queue { after.queue.has(proposal) } by {
    is_proposed_in_both(before, after, proposal)
  }

  prove every proposal in after.queue { before.queue.has(proposal) } by {
    is_proposed_in_both(after, before, proposal)
  }

  has_no_ties(before)  // So these proposals can only be in one order.
  has_no_ties(after)   // And so can these.
  has_one_order(before.queue, after.queue)
}

// Each review's best for a stretch is as good as the other's, so they're the same.
proof fn is_proposed_in_both(one: Review, other: Review, proposal: Boundary) {
  require every edge: Size { one.zoning.verdict(edge) == other.zoning.verdict(edge) }
  require one.zoning.hole == other.zoning.hole
  require one.zoning.min_thickness == other.zoning.min_thickness
  require one.queue.has(proposal)
  claim other.queue.has(proposal)

  prove identical(one.scale, other.scale)
  prove other.zoning.is_stretch(proposal.stretch)
  prove any best in other.queue {
    best.stretch == proposal.stretch and is_as_good(best, proposal.strength, proposal.edge)
  }

  prove every best in other.queue {
    if best.stretch == proposal.stretch { is_as_good(proposal, best.strength, best.edge) }
  }
}

spec fn gets_worse(queue: [Boundary]) -> Bool {
  every later in 0..queue.size {
    every earlier in 0..later {
      not is_as_good(queue[later], queue[earlier].strength, queue[earlier].edge)
    }
  }
}

// Different stretches share no edge.
proof fn has_no_ties(review: Review) { claim gets_worse(review.queue) }

proof fn has_one_order(one: [Boundary], other: [Boundary]) {
  require gets_worse(one) and gets_worse(other)
  require every proposal in one { other.has(proposal) }
  require every proposal in other { one.has(proposal) }
  claim one == other

  if one.size > 0 and other.size > 0 {
    prove one[0] == other[0]  // Each is the best of the same proposals.
    has_one_order(one[1..], other[1..])
  }
}

// Every boundary is at an end of the stretch or beyond it.
proof fn room_in_stretch_is_enough(current: Zoning, stretch: Span, edge: Size) {
  require current.is_undecided(stretch)
  require contrast.leaves_room(current.hole, stretch, edge, current.min_thickness)
  claim current.has_room(edge, moved_from: none)

  spec samples = current.hole.samples

  // A boundary above the stretch is no nearer than its top.
  prove every other in 0..=stretch.start { samples[other].top <= samples[stretch.start].top } by {
    sample.goes_down(samples, other, stretch.start)  // Depths grow down the hole.
  }

  // In the same way, a boundary below the stretch is no nearer than its bottom.
  prove every other in stretch.end..=samples.size {
    samples[stretch.end - 1].bottom <= samples[other - 1].bottom
  } by {
    sample.goes_down(samples, stretch.end - 1, other - 1)  // Depths grow down the hole.
  }
}
