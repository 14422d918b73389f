// Draws the whole hole across the screen, with its top at the left: a row for each measure, and one
// for the decisions and the boundary that's charted.
import extra/tui { Frame, Style }
import ./chart
import ./contrast { Boundary }
import ./core { Core, Span }
import ./sample { Measure }
import ./zoning { Zoning }

pub const height = Measure.all.size + 1

const label_width = 10
const levels: [Str] = ["▁", "▂", "▃", "▄", "▅", "▆", "▇"]

pub fn draw(edit frame: Frame, current: Zoning, charted: Boundary?) {
  width = frame.columns - label_width
  if width <= 0 { return }
  spans = List.filled_by(width, column => samples_in(current.hole, column, width))
  var strip = Frame.new((width, height))
  for row, measure in Measure.all {
    style = Style { color: chart.color(measure) }
    frame.put(0, row, measure.title, style)
    strip.put(0, row, profile(current.hole, spans, measure), style)
  }

  frame.put(0, height - 1, "Zones", Style {})
  draw_marks(edit strip, height - 1, current, charted)
  frame.put_frame(label_width, 0, strip)
}

// A zero is the lowest bar, and what wasn't measured is a blank.
fn profile(hole: Core, spans: [Span], measure: Measure) -> Text {
  highest = spans.filter_map(span => hole.average(span, measure)?.units).max() else return ""
  var bars = ""
  for span in spans {
    bars.add(
      if hole.average(span, measure) is some(value) {
        levels[level(value.units, highest)]
      } else {
        " "
      }
    )
  }

  bars
}

fn level(value: Int, highest: Int) -> Int {
  if highest == 0 { return 0 }
  value.mul_div(levels.size - 1, highest, :half_up) else panic("no value is above the highest")
}

// Where marks share a column, the later one covers the earlier.
fn draw_marks(edit strip: Frame, row: Int, current: Zoning, charted: Boundary?) {
  hole = current.hole
  width = strip.columns
  green = Style { color: :green, bold: true }
  strip.put(0, row, "─".repeat(width), Style { dim: true })
  if charted is some(boundary) {
    first = column_of(hole, boundary.stretch.start, width)
    strip.put(first, row, "━".repeat(column_of(hole, boundary.stretch.end, width) - first), green)
  }

  for edge in current.edges(:refused) {
    strip.put(column_of(hole, edge, width), row, "×", Style { color: :red })
  }

  for edge in current.edges(:accepted) {
    strip.put(column_of(hole, edge, width), row, "┃", Style { bold: true })
  }

  if charted is some(boundary) {
    strip.put(column_of(hole, boundary.edge, width), row, "▲", green)
  }
}

fn column_of(hole: Core, edge: Size, width: Size) -> Int {
  Int(i128(hole.depth(edge) - hole.depth(0)) * width / hole.thickness(hole.whole()))
}

// The samples that overlap a column. Depths are multiplied by the width, to keep them whole.
fn samples_in(hole: Core, column: Size, width: Size) -> Span {
  length = i128(hole.thickness(hole.whole()))
  top = i128(hole.depth(0)) * width + length * column
  Span {
    start: hole.samples.partition_point(one => i128(one.bottom) * width <= top),
    end: hole.samples.partition_point(one => i128(one.top) * width < top + length),
  }
}
