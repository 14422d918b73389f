import ./helpers { PieceLength, Pieces, core_from, core_of, hardness_rows }

const three_rocks = [10, 10, 10, 10, 90, 90, 90, 90, 80, 80, 80, 80]

fn review_of(hardness: [Int], min_thickness: Cm = 200) -> Review {
  Review.new(Zoning.new(core_from(hardness_rows(hardness)), min_thickness))
}

fn Review.edges(self) -> List<Size> { @queue.map(proposal => proposal.edge) }

test "accepting the strongest brings up the next, until the zones are uniform" {
  var review = review_of(three_rocks)
  expect review.edges() == [4]
  review.accept()
  expect review.edges() == [8]
  review.accept()
  expect review.current() is none and review.zoning.edges(:accepted) == [4, 8]
  expect review.move(:up) fails :no_proposal
}

test "the queue has the strongest first, and then the shallowest" {
  (last, expected) = each((95, [6, 2]), (92, [2, 6]))
  var review = review_of([10, 10, 12, 12, 90, 90, last, last])
  review.accept()
  expect review.edges() == expected
}

test "a refused contact doesn't come back a sample away, or hide a weaker one" {
  var review = review_of(three_rocks, 100)
  if each(false, true) { review.move(:down) }
  review.refuse()
  expect review.edges() == [8] and review.zoning.zones().size == 1
}

test "a shifted boundary is accepted where she put it" {
  var review = review_of(three_rocks)
  review.move(:down)
  expect review.current() is some(shifted)
    and shifted.edge == 5
    and shifted.strength < review.queue[0].strength
  review.accept()
  expect review.zoning.edges(:accepted) == [5]

  // That leaves a hard sample among the soft ones, which is now the greatest contrast.
  expect review.edges() == [3, 8] and review.shift == 0
}

test "a shift stops before a zone gets too thin" {
  var review = review_of(three_rocks, 300)
  review.move(:up)
  expect review.move(:up) fails :too_thin
  expect review.current()?.edge == 3
}

test "a shift may come close to a refusal, but not onto it" {
  var review = review_of(three_rocks)
  review.refuse()
  for _ in 0..3 { review.move(:up) }
  expect review.move(:up) fails :end_of_stretch
}

test "a contact in lost core is proposed at its top, and one shift crosses the loss" {
  var review = Review.new(Zoning.new(core_from("0,3,3,10,,\n8,11,3,50,,\n"), 200))
  expect review.edges() == [1]
  review.move(:down)
  expect review.current() == Proposal { ..review.queue[0], edge: 2 }
}

test "undo brings the proposal back" {
  var review = review_of(three_rocks)
  if each(false, true) { review.accept() } else { review.refuse() }
  expect review.undo()?.edge == 4
  expect review.edges() == [4] and review.undo() is none
}

// Tries every edge in the hole, between the nearest decisions above and below it.
fn slow_strongest(review: Review, decided: [Size]) -> Size? {
  hole = review.zoning.hole
  var best: Size? = none, best_strength = 0
  for edge in 1..hole.samples.size {
    start = decided.filter(other => other <= edge).max() else 0
    end = decided.filter(other => other >= edge).min() else hole.samples.size
    room = min(hole.depth(edge) - hole.depth(start), hole.depth(end) - hole.depth(edge))
    if room < review.zoning.min_thickness { continue }
    strength = contrast.strength(hole, review.scale, Span { start, end }, edge)
    if strength > best_strength { (best, best_strength) = (edge, strength) }
  }

  best
}

type Step = accept | refuse | undo | shift(Direction)

test "whatever she does, she's offered the strongest, and the zones are the ones she made" (
  pieces: Pieces,
  min_thickness: PieceLength,
  steps: List<Step>,
) {
  start = Zoning.new(core_of(pieces), min_thickness) catch zoning.HoleTooShort(_) { return }
  var review = Review.new(start), made = List<Change>()
  for step in steps {
    match step {
      :accept => {
        made.push(Change { edge: review.current()?.edge else continue, was: none, now: :accepted })
        review.accept()
      }
      :refuse => {
        made.push(Change {
          edge: review.queue.first()?.edge else continue,
          was: none,
          now: :refused,
        })

        review.refuse()
      }
      :undo => expect review.undo() == made.pop()
      :shift(direction) => review.move(direction) catch _ {}
    }

    expect review.queue.first()?.edge == slow_strongest(review, made.map(one => one.edge))
    accepted = made.filter(one => one.now == :accepted).map(one => one.edge).sorted()
    zones = review.zoning.zones()
    expect zones[1..].map(zone => zone.start) == accepted
    expect zones.all(zone => start.hole.thickness(zone) >= min_thickness)
    expect zones.sum(zone => start.hole.thickness(zone)) == pieces.sum(piece => piece.length)
  }
}
