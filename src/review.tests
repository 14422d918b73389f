import ./helpers { PieceLength, Pieces, core_from, core_of, hardness_rows, three_rocks }
import ./zoning { Verdict }

fn review_of(rows: Str, min_thickness: Cm = 200) -> Review {
  Review.new(Zoning.new(core_from(rows), min_thickness))
}

fn Review.edges(self) -> List<Size> { @queue.map(proposal => proposal.edge) }

test "accepting the strongest brings up the next, until the zones are uniform" {
  var review = review_of(three_rocks)
  expect review.edges() == [4]
  review.accept()
  expect review.edges() == [8]
  review.accept()
  expect review.current() is none and review.zoning.edges(:accepted) == [4, 8]
  expect review.shift(:up) fails :no_proposal
}

test "the queue has the strongest first, and then the shallowest" {
  (last, expected) = each((95, [6, 2]), (92, [2, 6]))
  var review = review_of(hardness_rows([10, 10, 12, 12, 90, 90, last, last]))
  review.accept()
  expect review.edges() == expected
}

test "a refused contact doesn't come back a sample away, or hide a weaker one" {
  var review = review_of(three_rocks, 100)
  if each(false, true) { review.shift(:down) }
  review.refuse()
  expect review.edges() == [8] and review.zoning.zones().size == 1
}

test "a shifted boundary is accepted where she put it" {
  var review = review_of(three_rocks)
  review.shift(:down)
  expect review.current() is some(shifted)
    and shifted.edge == 5
    and shifted.strength < review.queue[0].strength
  review.accept()
  expect review.zoning.edges(:accepted) == [5]

  // That leaves a hard sample among the soft ones, which is now the greatest contrast.
  expect review.edges() == [3, 8] and review.shifted_by == 0
}

test "a shift stops before a zone gets too thin" {
  var review = review_of(three_rocks, 300)
  review.shift(:up)
  expect review.shift(:up) fails :too_thin
  expect review.current()?.edge == 3
}

test "a shift may come close to a refusal, but not onto it" {
  var review = review_of(three_rocks)
  review.refuse()
  for _ in 0..3 { review.shift(:up) }
  expect review.shift(:up) fails :end_of_stretch
}

test "a contact in lost core is proposed at its top, and one shift crosses the loss" {
  var review = Review.new(Zoning.new(core_from("0,3,3,10,,\n8,11,3,50,,\n"), 200))
  expect review.edges() == [1]
  review.shift(:down)
  expect review.current() == Boundary { ..review.queue[0], edge: 2 }
}

test "undo brings the proposal back" {
  var review = review_of(three_rocks)
  if each(false, true) { review.accept() } else { review.refuse() }
  expect review.undo()?.edge == 4
  expect review.edges() == [4] and review.undo() is none
}

// Tries every edge in the hole, between the nearest decisions above and below it.
fn slow_strongest(review: Review, decided: [Size]) -> Size? {
  hole = review.zoning.hole
  var best: Size? = none, best_strength = 0
  for edge in 1..hole.samples.size {
    start = decided.filter(other => other <= edge).max() else 0
    end = decided.filter(other => other >= edge).min() else hole.samples.size
    room = min(hole.depth(edge) - hole.depth(start), hole.depth(end) - hole.depth(edge))
    if room < review.zoning.min_thickness { continue }
    strength = contrast.strength(hole, review.scale, Span { start, end }, edge)
    if strength > best_strength { (best, best_strength) = (edge, strength) }
  }

  best
}

// A step's numbers choose among the edges, or the decisions, that it could apply to.
type Step = accept | refuse | undo | shift(Direction) | place(u8) | take_out(u8) | move(u8, u8)

// The verdict at every edge, once these changes have been made.
fn slow_verdicts(end: Size, made: [Change]) -> List<Verdict?> {
  var verdicts: List<Verdict?> = List.filled(end + 1, none)
  for change in made {
    if change.moved_from is some(origin) { verdicts[origin] = none }
    verdicts[change.edge] = change.now
  }

  verdicts
}

fn edges_with(verdicts: [Verdict?], wanted: Verdict) -> List<Size> {
  var edges = List<Size>()
  for edge, verdict in verdicts {
    if verdict == wanted { edges.push(edge) }
  }

  edges
}

fn slow_fits(start: Zoning, boundaries: List<Size>) -> Bool {
  depths = (boundaries + [0, start.hole.samples.size]).map(edge => start.hole.depth(edge)).sorted()
  List
    .filled_by(depths.size - 1, at => depths[at + 1] - depths[at])
    .all(thickness => thickness >= start.min_thickness)
}

fn pick(edges: [Size], choice: u8) -> Size? {
  if edges.is_empty() { none } else { edges[choice % edges.size] }
}

// Takes the step, and returns the change that it should have made.
fn Review.try_change(edit self, step: Step, verdicts: [Verdict?]) -> Change? {
  inside: List<Size> = List.filled_by(verdicts.size - 2, at => at + 1)
  accepted = edges_with(verdicts, :accepted)
  match step {
    :accept => {
      edge = try @current()?.edge
      @accept()
      Change { edge, was: none, now: :accepted }
    }
    :refuse => {
      edge = try @queue.first()?.edge
      @refuse()
      Change { edge, was: none, now: :refused }
    }
    :place(choice) => {
      edge = try pick(inside.filter(other => not accepted.has(other)), choice)
      expect @zoning.can_accept(edge) == slow_fits(@zoning, accepted + [edge])
      if not @zoning.can_accept(edge) { return none }
      @place(edge)
      Change { edge, was: verdicts[edge], now: :accepted }
    }
    :take_out(choice) => {
      edge = try pick(accepted + edges_with(verdicts, :refused), choice)
      @take_out(edge)
      Change { edge, was: verdicts[edge], now: none }
    }
    :move(which, choice) => {
      from = try pick(accepted, which)
      to = try pick(inside.filter(other => other != from), choice)
      fits = slow_fits(@zoning, accepted.filter(other => other != from) + [to])
      expect @zoning.can_accept(to, moved_from: from) == fits
      if not fits { return none }
      @move(from, to)
      Change { edge: to, was: verdicts[to], now: :accepted, moved_from: from }
    }
    :shift(direction) => {
      @shift(direction) catch _ {}
      none
    }
    :undo => panic("an undo isn't a change")
  }
}

test "whatever she does, she's offered the strongest, and the zones are the ones she made" (
  pieces: Pieces,
  min_thickness: PieceLength,
  steps: List<Step>,
) {
  start = Zoning.new(core_of(pieces), min_thickness) catch zoning.HoleTooShort(_) { return }
  var review = Review.new(start), made = List<Change>(), queues = List<List<Boundary>>()
  for step in steps {
    queue = review.queue
    if step is :undo {
      expect review.undo() == made.pop()
      expect review.queue == (queues.pop() else queue)
    } else if review.try_change(step, slow_verdicts(pieces.size, made)) is some(change) {
      made.push(change)
      queues.push(queue)
    }

    verdicts = slow_verdicts(pieces.size, made)
    for edge, verdict in verdicts { expect review.zoning.verdict(edge) == verdict }
    accepted = edges_with(verdicts, :accepted)
    decided = accepted + edges_with(verdicts, :refused)
    expect review.queue.first()?.edge == slow_strongest(review, decided)
    zones = review.zoning.zones()
    expect zones[1..].map(zone => zone.start) == accepted
    expect zones.all(zone => start.hole.thickness(zone) >= min_thickness)
    expect zones.sum(zone => start.hole.thickness(zone)) == pieces.sum(piece => piece.length)
  }
}
