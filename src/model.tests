// A slow, plain model of the log, which knows each centimeter of a hole. It shares no code with the
// program, and shouldn't.

// A row to generate. `gap` is the centimeters above it that no row lists, and its readings are
// hardness, fractures and copper, in millionths.
pub data Drilled { gap: u8?, length: Length, lost: u8?, readings: [Units?; 3] }
pub type Length = Int where 1 <= it <= 300
pub type Units = Int where 0 <= it <= 999_999_999
pub type Drilling = List<Drilled> where 1 <= it.size <= 12

data Centimeter { is_recovered: Bool = false, readings: [Units?; 3] = [none; 3] }

// `centimeters` begins at the surface. `file` has its rows and columns out of order.
pub type Model { pub readonly file: Text, top: Int, centimeters: List<Centimeter> }

pub fn Model.new(drilling: Drilling) -> Model {
  var centimeters = List<Centimeter>(), rows = ""
  for drilled in drilling {
    centimeters.grow_by(Int(drilled.gap else 0), Centimeter {})
    top = centimeters.size
    recovered = max(drilled.length - Int(drilled.lost else 0), 0)
    readings = if recovered > 0 { drilled.readings } else { Centimeter {}.readings }
    for at in 0..drilled.length {
      centimeters.push(Centimeter { is_recovered: at < recovered, readings })
    }

    texts = readings.map(reading => if reading is some(units) { with_point(units, 6) } else { "" })
    lengths = [top, centimeters.size, recovered].map(length => with_point(length, 2))
    rows = "{(lengths + texts).reversed().join(",")}\n{rows}"
  }

  Model {
    file: "copper,fractures,hardness,recovered_m,to_m,from_m\n{rows}",
    top: Int(drilling[0].gap else 0),
    centimeters,
  }
}

// The top and bottom of each zone, given the depths of the boundaries in any order.
pub fn Model.zones(self, boundaries: [Int]) -> List<(Int, Int)> {
  depths = (boundaries + [@top, @centimeters.size]).sorted()
  List.filled_by(depths.size - 1, at => (depths[at], depths[at + 1]))
}

// A row of the printed or on-screen log, without its name, and with one space between cells.
pub fn Model.shown_row(self, top: Int, bottom: Int) -> Text {
  "{@extent(top, bottom).join(" ")} {@shown_averages(top, bottom)}"
}

pub fn Model.saved_row(self, top: Int, bottom: Int) -> Text {
  averages = [0, 1, 2].map(measure => {
    if @average(top, bottom, measure) is some(units) { with_point(units, 6) } else { "" }
  })

  lengths = [0, 1, 2].map(measure => with_point(@measured(top, bottom, measure), 2))
  (@extent(top, bottom) + averages + lengths).join(",")
}

// What's printed below the table about one of its rows.
pub fn Model.lines_below(self, name: Str, top: Int, bottom: Int) -> List<Text> {
  var lines = List<Text>()
  for measure, word in ["hardness", "fractures", "copper"] {
    measured = @measured(top, bottom, measure)
    if @average(top, bottom, measure) is none or 2 * measured >= bottom - top { continue }
    lengths = "{with_point(measured, 2)} of {with_point(bottom - top, 2)}"
    lines.push("{name}: the {word} average rests on only {lengths} m.")
  }

  lines
}

// The numbers that follow the depths on a line of the chart.
pub fn Model.chart_row(self, top: Int, bottom: Int) -> Text {
  recovery = if @recovered(top, bottom) == 0 { "lost" } else { "{@percent(top, bottom)}%" }
  "{recovery} {@shown_averages(top, bottom)}"
}

fn Model.extent(self, top: Int, bottom: Int) -> List<Text> {
  lengths = [top, bottom, bottom - top, @recovered(top, bottom)]
  lengths.map(length => with_point(length, 2)) + [@percent(top, bottom)]
}

fn Model.recovered(self, top: Int, bottom: Int) -> Int {
  @centimeters[top..bottom].count(one => one.is_recovered)
}

fn Model.measured(self, top: Int, bottom: Int, measure: Int) -> Int {
  @centimeters[top..bottom].count(one => one.readings[measure] is not none)
}

fn Model.percent(self, top: Int, bottom: Int) -> Text {
  with_point(@recovered(top, bottom) * 1000 / (bottom - top), 1)
}

fn Model.average(self, top: Int, bottom: Int, measure: Int) -> Int? {
  values = @centimeters[top..bottom].filter_map(one => one.readings[measure])
  if values.is_empty() { none } else { values.sum() / values.size }
}

fn Model.shown_averages(self, top: Int, bottom: Int) -> Text {
  [(0, 1), (1, 1), (2, 3)]
    .map(((measure, places)) => rounded(@average(top, bottom, measure), places))
    .join(" ")
}

fn rounded(average: Int?, places: Int) -> Text {
  units = average else return "-"
  step = 10.pow(6 - places)
  if 0 < units < step / 2 { return with_point(units, 6).without_trailing_zeros() }
  with_point((units + step / 2) / step, places)
}

fn with_point(units: Int, places: Int) -> Text {
  var digits = units.zero_pad(places + 1)
  digits.insert(digits.size - places, ".")
  digits
}
