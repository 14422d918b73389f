import ./helpers { core_from, hardness_rows }

fn ten_meters(min_thickness: Cm) -> Zoning {
  Zoning.new(core_from(hardness_rows([5; 10])), min_thickness)
}

fn ends(spans: [Span]) -> List<Size> { spans.map(span => span.end) }

test "a hole starts as one zone, unless it's thinner than the minimum" {
  expect ten_meters(1000).zones() == [Span { start: 0, end: 10 }]
  expect ten_meters(1001) fails HoleTooShort { length: 1000 }
}

test "a refusal divides the search, but not a zone" {
  var zoning = ten_meters(200)
  zoning.accept(7)
  zoning.refuse(5)
  zoning.accept(2)
  expect ends(zoning.zones()) == [2, 7, 10]
  expect ends(zoning.stretches()) == [2, 5, 7, 10]
}

test "a boundary keeps its distance from the ends and from other boundaries" {
  var zoning = ten_meters(200)
  zoning.accept(6)
  zoning.refuse(3)
  edges: List<Size> = [0, 1, 2, 4, 5, 6, 7, 8, 9, 10]
  expect edges.filter(edge => zoning.can_accept(edge)) == [2, 4, 8]
}

test "undo takes back the latest decision only" {
  var zoning = ten_meters(200)
  expect zoning.undo() is none
  zoning.accept(7)
  zoning.accept(2)
  expect zoning.undo() == Change { edge: 2, was: none, now: :accepted }
  expect ends(zoning.zones()) == [7, 10]
}

test "the span around an edge passes refusals, and any boundary at that edge" {
  var zoning = ten_meters(200)
  zoning.accept(7)
  zoning.refuse(5)
  zoning.accept(2)
  expect zoning.around(each(3..7)) == Span { start: 2, end: 7 }
  expect zoning.around(2) == Span { start: 0, end: 7 }
  expect zoning.around(7) == Span { start: 2, end: 10 }
}

test "a boundary can move close to where it was, but never onto another or an end" {
  (min_thickness, first, last) = each((200, 2, 5), (1, 1, 6))
  var zoning = ten_meters(min_thickness)
  zoning.accept(3)
  zoning.refuse(4)
  zoning.accept(7)
  to = each(0..=7)
  expect zoning.can_accept(to, moved_from: 3) == (first <= to <= last)
  expect not zoning.can_accept(10, moved_from: 7)
}

test "undo brings back what was replaced, moved or taken out" {
  var zoning = ten_meters(200)
  zoning.accept(3)
  zoning.refuse(6)
  before = zoning
  match each(0..4) {
    0 => zoning.accept(6)
    1 => zoning.move(3, 6)
    2 => zoning.take_out(3)
    else => zoning.take_out(6)
  }

  expect zoning.decisions != before.decisions
  expect zoning.undo() is not none and zoning == before
}

test "resumed boundaries can be changed like any others, and undo stops at them" {
  start = ten_meters(200).resumed_with([
    Span { start: 0, end: 3 },
    Span { start: 3, end: 8 },
    Span { start: 8, end: 10 },
  ])
  var zoning = copy start
  (change, expected): (Int, List<Size>) = each((0, [3, 5, 8, 10]), (1, [6, 8, 10]), (2, [8, 10]))
  match change {
    0 => zoning.accept(5)
    1 => zoning.move(3, 6)
    else => zoning.take_out(3)
  }

  expect ends(zoning.zones()) == expected
  expect zoning.undo() is not none and zoning.undo() is none
  expect zoning == start and ends(zoning.zones()) == [3, 8, 10]
}
