import ./helpers { core_from }

test "the hole is drawn to scale, with blanks for lost core and a mark for each decision" {
  rows = "10,12,2,10,0,\n12,13,1,60,0,\n14,17,3,30,0,1\n17,20,3,0,0,2\n"
  var current = Zoning.new(core_from(rows), 100), frame = Frame.new((30, height))
  current.accept(1)
  current.refuse(3)
  draw(edit frame, current, Boundary { stretch: Span { start: 3, end: 5 }, edge: 4, strength: 1 })
  expect frame.text().lines().map(line => "{line.trim_end()}") == [
    "Hardness  ▂▂▂▂▇▇  ▄▄▄▄▄▄▁▁▁▁▁▁",
    "Fractures ▁▁▁▁▁▁  ▁▁▁▁▁▁▁▁▁▁▁▁",
    "Copper            ▄▄▄▄▄▄▇▇▇▇▇▇",
    "Zones     ────┃───×━━━━━▲━━━━━",
  ]
}
