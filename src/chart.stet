// Draws the readings on both sides of a boundary, with depth running down the screen.
import extra/tui { Color, Frame, Style }
import ./contrast { Boundary }
import ./core { Core, Span }
import ./report
import ./sample { Measure }

// `samples` gives a row to each of the samples nearest the boundary. `stretch` groups the samples
// so that the whole stretch fits.
pub type Zoom = samples | stretch

pub table color(measure: Measure) -> Color {
  :hardness  => :cyan
  :fractures => :magenta
  :copper    => :yellow
}

// The headings, the boundary and the two sides' averages.
const fixed_rows = 4

// The depths, the recovery and the first measure are this far apart.
const gap = 2
const recovery_width = gap + "100.0%".size

const eighths: [Str] = ["", "▏", "▎", "▍", "▌", "▋", "▊", "▉"]

type Line { row: Int, label: Text, span: Span, is_summary: Bool = false }

// From the left there are the lines' labels, their recovery, and a column for each measure.
type Layout { label_width: Size, columns: List<Column> }

// `readings` has one for each line.
type Column {
  measure: Measure,
  left: Int,
  readings: List<Text>,
  reading_width: Size,
  bar_width: Size,
}

pub fn draw(edit frame: Frame, hole: Core, boundary: Boundary, zoom: Zoom, caption: Str) {
  if frame.rows < fixed_rows { return draw_boundary(edit frame, 0, caption) }
  side_rows = (frame.rows - fixed_rows) / 2
  boundary_row = side_rows + 2
  above = boundary.stretch.above(boundary.edge)
  below = boundary.stretch.below(boundary.edge)
  shown = match zoom {
    :stretch => boundary.stretch
    :samples => Span {
      start: max(above.start, boundary.edge - max(side_rows, 1)),
      end: min(below.end, boundary.edge + max(side_rows, 1)),
    }
  }

  upper = groups(shown.above(boundary.edge), side_rows)
  lower = groups(shown.below(boundary.edge), side_rows)
  first_row = boundary_row - upper.size
  var lines: List<Line> = [
    summary(hole, above, first_row - 1),
    summary(hole, below, boundary_row + lower.size + 1),
  ]
  for at, span in upper {
    lines.push(Line { row: first_row + at, label: report.span_text(hole, span), span })
  }

  for at, span in lower {
    lines.push(Line { row: boundary_row + 1 + at, label: report.span_text(hole, span), span })
  }

  draw_lines(edit frame, hole, lines)
  draw_boundary(edit frame, boundary_row, caption)
}

fn summary(hole: Core, span: Span, row: Int) -> Line {
  Line { row, label: "Average {report.span_text(hole, span)}", span, is_summary: true }
}

// Divides a span into at most `limit` groups, with about as many samples in each.
fn groups(span: Span, limit: Size) -> List<Span> {
  size = span.end - span.start
  count = min(size, limit)
  List.filled_by(count, at => Span {
    start: span.start + size * at / count,
    end: span.start + size * (at + 1) / count,
  })
}

fn draw_boundary(edit frame: Frame, row: Int, caption: Str) {
  style = Style { color: :green, bold: true }
  frame.put(0, row, "━".repeat(frame.columns), style)
  put_marking_cut(edit frame, 2, row, " {caption} ", style)
}

// If any of the text is off the screen, even all of it, its row ends in an ellipsis. Otherwise a
// trace of 0.0004 could be read as 0.000, or as no reading.
fn put_marking_cut(edit frame: Frame, left: Int, row: Int, text: Str, style: Style) {
  frame.put(left, row, text, style)
  if left + text.char_count() > frame.columns { frame.put(frame.columns - 1, row, "…", style) }
}

fn draw_lines(edit frame: Frame, hole: Core, lines: [Line]) {
  layout = Layout.new(hole, lines, frame.columns)
  draw_headings(edit frame, layout)
  for line in lines {
    put_marking_cut(edit frame, 0, line.row, line.label.pad_start(layout.label_width), line.style())
    draw_recovery(edit frame, hole, line, layout.label_width)
  }

  for column in layout.columns {
    draw_readings(edit frame, lines, column)
    draw_bars(edit frame, hole, lines, column)
  }
}

fn Line.style(self) -> Style { Style { bold: @is_summary } }

// The headings and the numbers get their room first, and the bars share what's left.
fn Layout.new(hole: Core, lines: [Line], width: Size) -> Layout {
  label_width = widest(lines.map(line => line.label))
  readings = Measure.all.map(
    measure => lines.map(line => report.reading_text(hole.average(line.span, measure), measure))
  )
  reading_widths = readings.map(texts => widest(texts))
  var left = label_width + recovery_width + gap, columns = List<Column>()
  bar_width = widest_bar(width - left, reading_widths)
  for at, texts in take readings {
    (measure, reading_width) = (Measure.all[at], reading_widths[at])
    columns.push(Column { measure, left, readings: texts, reading_width, bar_width })
    left += column_width(measure, reading_width, bar_width)
  }

  Layout { label_width, columns }
}

// The widest that the bars can be if all the measures' columns are to fit in `room`.
fn widest_bar(room: Int, reading_widths: [Size]) -> Size {
  for width in reverse 1..=room / Measure.all.size {
    needed = Measure.all.sum(measure => column_width(measure, reading_widths[Int(measure)], width))
    if needed <= room { return width }
  }

  0
}

// A column holds its heading, or a number and its bar, and then a space.
fn column_width(measure: Measure, reading_width: Size, bar_width: Size) -> Int {
  max(measure.title.char_count(), reading_width + 1 + bar_width) + 1
}

fn draw_headings(edit frame: Frame, layout: Layout) {
  first_two = "Depth m".pad_start(layout.label_width) + "Recov.".pad_start(recovery_width)
  frame.put(0, 0, first_two, Style { bold: true })
  for column in layout.columns {
    style = Style { color: color(column.measure), bold: true }
    frame.put(column.left, 0, column.measure.title, style)
  }
}

fn draw_recovery(edit frame: Frame, hole: Core, line: Line, left: Int) {
  recovered = hole.recovered(line.span)
  text = if recovered == 0 { "lost" } else { "{report.recovery_percent(hole, line.span)}%" }
  style = Style { dim: recovered == hole.thickness(line.span) }
  put_marking_cut(edit frame, left, line.row, text.pad_start(recovery_width), style)
}

fn draw_readings(edit frame: Frame, lines: [Line], column: Column) {
  for at, line in lines {
    text = column.readings[at].pad_start(column.reading_width)
    put_marking_cut(edit frame, column.left, line.row, text, line.style())
  }
}

// Bars start from zero, and the highest reading in view fills the width. Only a zero has no bar.
fn draw_bars(edit frame: Frame, hole: Core, lines: [Line], column: Column) {
  (measure, width) = (column.measure, column.bar_width)
  highest = lines.filter_map(line => hole.average(line.span, measure)?.units).max() else return
  if highest == 0 { return }
  for line in lines {
    value = hole.average(line.span, measure) else continue
    length =
      value.units.mul_div(width * 8, highest, :up) else panic("no bar is wider than its track")
    bar = "█".repeat(length / 8) + eighths[length % 8]
    frame.put(column.left + column.reading_width + 1, line.row, bar, Style {
      color: if line.is_summary { :usual } else { color(measure) },
    })
  }
}

fn widest(texts: [Text]) -> Size { texts.map(text => text.char_count()).max() else 0 }
