import ./helpers { core_from, hardness_rows }

fn ten_meters(min_thickness: Cm) -> Zoning {
  Zoning.new(core_from(hardness_rows([5; 10])), min_thickness)
}

fn ends(spans: [Span]) -> List<Size> { spans.map(span => span.end) }

test "a hole starts as one zone, unless it's thinner than the minimum" {
  expect ten_meters(1000).zones() == [Span { start: 0, end: 10 }]
  expect ten_meters(1001) fails HoleTooShort { length: 1000 }
}

test "a refusal divides the search, but not a zone" {
  var zoning = ten_meters(200)
  zoning.accept(7)
  zoning.refuse(5)
  zoning.accept(2)
  expect ends(zoning.zones()) == [2, 7, 10]
  expect ends(zoning.stretches()) == [2, 5, 7, 10]
}

test "a boundary keeps its distance from the ends and from other boundaries" {
  var zoning = ten_meters(200)
  zoning.accept(6)
  zoning.refuse(3)
  edges: List<Size> = [1, 2, 4, 5, 7, 8, 9]
  expect edges.filter(edge => zoning.can_accept(edge)) == [2, 4, 8]
}

test "undo takes back the latest decision only" {
  var zoning = ten_meters(200)
  expect zoning.undo() is none
  zoning.accept(7)
  zoning.accept(2)
  expect zoning.undo() == Change { edge: 2, was: none, now: :accepted }
  expect ends(zoning.zones()) == [7, 10]
}
