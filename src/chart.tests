import ./helpers { core_from }

const rows = "0,1,1,10,0,\n1,2,1,10,0,\n2,3,0.5,10,0,1\n3,4,1,40,0,2\n5,6,1,40,0,2\n"

fn drawn(zoom: Zoom) -> List<Text> {
  hole = core_from(rows)
  var frame = Frame.new((72, 8))
  draw(edit frame, hole, Proposal { stretch: hole.whole(), edge: 3, strength: 1 }, zoom, "Here?")
  frame.text().lines().map(line => "{line.trim_end()}")
}

test "the nearest samples and the average are drawn on each side, and what's missing has no bar" {
  expect drawn(:samples) == [
    "          Depth m  Recov.  Hardness       Fractures     Copper",
    "Average 0.00–3.00   83.3%  10.0 ██▎       0.0           1.000 ████▌",
    "        1.00–2.00  100.0%  10.0 ██▎       0.0               -",
    "        2.00–3.00   50.0%  10.0 ██▎       0.0           1.000 ████▌",
    "━━ Here? ━━━━━━━━━━━━━━━━━━━━━━━━━━━━━━━━━━━━━━━━━━━━━━━━━━━━━━━━━━━━━━━",
    "        3.00–4.00  100.0%  40.0 █████████ 0.0           2.000 █████████",
    "        4.00–5.00    lost     -             -               -",
    "Average 3.00–6.00   66.6%  40.0 █████████ 0.0           2.000 █████████",
  ]
}

test "zooming out groups the samples, so that the whole stretch is drawn" {
  lines = drawn(:stretch)
  expect lines[2].contains("0.00–1.00") and lines[3].contains("1.00–3.00   75.0%  10.0")
  expect lines[5].contains("3.00–4.00") and lines[6].contains("4.00–6.00   50.0%  40.0")
}

test "a number that's cut off by a narrow screen can't be read as another" {
  hole = core_from("1000,1500,500,850,12,15000\n1500,2600,550,1020,120,0.0004\n")
  var frame = Frame.new((each(1..=80), 6))
  draw(
    edit frame,
    hole,
    Proposal { stretch: hole.whole(), edge: 1, strength: 1 },
    :samples,
    "1500.00",
  )
  numbers = [
    "1000.00–1500.00", "100.0%", "850.0", "12.0", "15000.000", "1500.00", "1500.00–2600.00",
    "50.0%", "1020.0", "120.0", "0.0004",
  ]
  screen = frame.text()
  for word in screen.words() {
    if word[0].is_digit() { expect numbers.has(word) or word.ends_with("…") }
  }
}
