import ./helpers { core_from, plain_lines }

const rows = "0,1,1,10,0,\n1,2,1,10,0,\n2,3,0.5,10,0,1\n3,4,1,40,0,2\n5,6,1,40,0,2\n"

fn drawn(zoom: Zoom) -> List<Text> {
  hole = core_from(rows)
  var frame = Frame.new((72, 8))
  draw(edit frame, hole, Boundary { stretch: hole.whole(), edge: 3, strength: 1 }, zoom, "Here?")
  frame.text().lines().map(line => "{line.trim_end()}")
}

test "the nearest samples and the average are drawn on each side, and what's missing has no bar" {
  expect drawn(:samples) == [
    "          Depth m  Recov.  Hardness       Fractures     Copper",
    "Average 0.00–3.00   83.3%  10.0 ██▎       0.0           1.000 ████▌",
    "        1.00–2.00  100.0%  10.0 ██▎       0.0               -",
    "        2.00–3.00   50.0%  10.0 ██▎       0.0           1.000 ████▌",
    "━━ Here? ━━━━━━━━━━━━━━━━━━━━━━━━━━━━━━━━━━━━━━━━━━━━━━━━━━━━━━━━━━━━━━━",
    "        3.00–4.00  100.0%  40.0 █████████ 0.0           2.000 █████████",
    "        4.00–5.00    lost     -             -               -",
    "Average 3.00–6.00   66.6%  40.0 █████████ 0.0           2.000 █████████",
  ]
}

test "zooming out groups the samples, so that the whole stretch is drawn" {
  lines = drawn(:stretch)
  expect lines[2].contains("0.00–1.00") and lines[3].contains("1.00–3.00   75.0%  10.0")
  expect lines[5].contains("3.00–4.00") and lines[6].contains("4.00–6.00   50.0%  40.0")
}

test "a number that's cut off by a narrow screen can't be read as another" {
  hole = core_from("1000,1500,500,850,12,15000\n1500,2600,550,1020,120,0.0004\n")
  var frame = Frame.new((each(1..=80), 6))
  draw(
    edit frame,
    hole,
    Boundary { stretch: hole.whole(), edge: 1, strength: 1 },
    :samples,
    "1500.00",
  )
  numbers = [
    "1000.00–1500.00", "100.0%", "850.0", "12.0", "15000.000", "1500.00", "1500.00–2600.00",
    "50.0%", "1020.0", "120.0", "0.0004",
  ]
  screen = frame.text()
  for word in screen.words() {
    if word[0].is_digit() { expect numbers.has(word) or word.ends_with("…") }
  }
}

type Digits = Int where 1 <= it <= 13

fn number_of(digits: Digits?) -> Text {
  if digits is some(count) { "7".repeat(count) } else { "" }
}

// The rows of numbers above and below the boundary between a hole's two samples.
fn number_rows(hole: Core, columns: Size) -> List<Text> {
  var frame = Frame.new((columns, 6))
  draw(edit frame, hole, Boundary { stretch: hole.whole(), edge: 1, strength: 1 }, :samples, "")
  lines = plain_lines(frame.text())
  lines[1..3] + lines[4..6]
}

test "a row shows all that it would on a wide screen, or the start of that and an ellipsis" (
  depth: Digits,
  readings: [[Digits?; 3]; 2],
) {
  var file = ""
  for at, digits in readings {
    top = 10.pow(depth) + at
    file.add("{top},{top + 1},1,{digits.map(count => number_of(count)).join(",")}\n")
  }

  hole = core_from(file)
  in_full = number_rows(hole, 200)
  for columns in 1..=130 {
    for at, row in number_rows(hole, columns) {
      if row.strip_suffix("…") is some(start) {
        expect in_full[at].starts_with(start)
      } else {
        expect row == in_full[at]
      }
    }
  }
}
