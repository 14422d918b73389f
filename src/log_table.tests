import ./helpers { core_from, hardness_rows, plain_lines }
import ./zoning { Zoning }

// The headings and the rows in view, when each sample is a zone. Cells are one space apart.
fn drawn(rows: Str, width: Size, selected: Size = 0) -> List<Text> {
  var layers = Zoning.new(core_from(rows), 1)
  for edge in 1..layers.hole.samples.size { layers.accept(edge) }
  var session = ui.Session.new((width, 5))
  frame = session.render((edit provider) => with ui.View = edit provider {
    _ = show(Review.new(layers), selected, width)
  })

  copy plain_lines(frame.text().replace("┃", " "))[1..4]
}

test "the length is left out as soon as the log doesn't fit, and then what was recovered" {
  (width, headings, lengths) = each(
    (73, "Length m Recovered m ", "1.50 1.20 "),
    (72, "Recovered m ", "1.20 "),
    (64, "Recovered m ", "1.20 "),
    (63, "", ""),
  )
  rows = "10,11.5,1.2,50,,\n" + each("", "11.5,12,0,,,\n12,13,0,,,\n13,14,0,,,\n")
  expect drawn("9,10,1,50,,\n" + rows, width) == [
    "Zone From m To m {headings}% Hardness Fractures Copper",
    "1 9.00 10.00 {"1.00 ".repeat(lengths.count(" "))}100.0 50.0 - -",
    "2 10.00 11.50 {lengths}80.0 50.0 - -",
  ]
}

test "a zone that's out of view counts toward the width" {
  rows = hardness_rows([5; 9]) + "9,1200,1191,5,,\n"
  expect drawn(rows, 73)[0] == "Zone From m To m Recovered m % Hardness Fractures Copper"
  expect drawn(rows, 73, selected: 9)[2] == "10 9.00 1200.00 1191.00 100.0 5.0 - -"
}

test "if that isn't enough, averages are cut and depths aren't" {
  huge = "9000000000000"
  lines = drawn("10000,12345.67,0.01,{huge},{huge},{huge}\n", each(60..76))
  cells = lines[1].words().list()
  expect cells[..4].join(" ") == "1 10000.00 12345.67 0.0" and cells.size == 7
  for at, places in [".0", ".0", ".000"] {
    expect cells[4 + at] == "{huge}{places}" or cells[4 + at].ends_with("…")
  }
}
