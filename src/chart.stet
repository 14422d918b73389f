// Draws the readings on both sides of a boundary, with depth running down the screen.
import extra/tui { Color, Frame, Style }
import ./contrast { Boundary }
import ./core { Core, Span }
import ./report
import ./sample { Measure }

// `samples` gives a row to each of the samples nearest the boundary. `stretch` groups the samples
// so that the whole stretch fits.
pub type Zoom = samples | stretch

pub table color(measure: Measure) -> Color {
  :hardness  => :cyan
  :fractures => :magenta
  :copper    => :yellow
}

// The headings, the boundary and the two sides' averages.
const fixed_rows = 4
const recovery_width = 9
const eighths: [Str] = ["", "▏", "▎", "▍", "▌", "▋", "▊", "▉"]

type Line { row: Int, label: Text, span: Span, is_summary: Bool = false }

pub fn draw(edit frame: Frame, hole: Core, boundary: Boundary, zoom: Zoom, caption: Str) {
  if frame.rows < fixed_rows { return draw_boundary(edit frame, 0, caption) }
  side_rows = (frame.rows - fixed_rows) / 2
  boundary_row = side_rows + 2
  above = boundary.stretch.above(boundary.edge)
  below = boundary.stretch.below(boundary.edge)
  shown = match zoom {
    :stretch => boundary.stretch
    :samples => Span {
      start: max(above.start, boundary.edge - max(side_rows, 1)),
      end: min(below.end, boundary.edge + max(side_rows, 1)),
    }
  }

  upper = groups(shown.above(boundary.edge), side_rows)
  lower = groups(shown.below(boundary.edge), side_rows)
  first_row = boundary_row - upper.size
  var lines: List<Line> = [
    summary(hole, above, first_row - 1),
    summary(hole, below, boundary_row + lower.size + 1),
  ]
  for at, span in upper {
    lines.push(Line { row: first_row + at, label: report.span_text(hole, span), span })
  }

  for at, span in lower {
    lines.push(Line { row: boundary_row + 1 + at, label: report.span_text(hole, span), span })
  }

  draw_lines(edit frame, hole, lines)
  draw_boundary(edit frame, boundary_row, caption)
}

fn summary(hole: Core, span: Span, row: Int) -> Line {
  Line { row, label: "Average {report.span_text(hole, span)}", span, is_summary: true }
}

// Divides a span into at most `limit` groups, with about as many samples in each.
fn groups(span: Span, limit: Size) -> List<Span> {
  size = span.end - span.start
  count = min(size, limit)
  List.filled_by(count, at => Span {
    start: span.start + size * at / count,
    end: span.start + size * (at + 1) / count,
  })
}

fn draw_boundary(edit frame: Frame, row: Int, caption: Str) {
  style = Style { color: :green, bold: true }
  frame.put(0, row, "━".repeat(frame.columns), style)
  put_marking_cut(edit frame, 2, row, " {caption} ", style)
}

// If any of the text is off the screen, even all of it, its row ends in an ellipsis. Otherwise a
// trace of 0.0004 could be read as 0.000, or as no reading.
fn put_marking_cut(edit frame: Frame, left: Int, row: Int, text: Str, style: Style) {
  frame.put(left, row, text, style)
  if left + text.char_count() > frame.columns { frame.put(frame.columns - 1, row, "…", style) }
}

fn draw_lines(edit frame: Frame, hole: Core, lines: [Line]) {
  label_width = widest(lines.map(line => line.label))
  frame.put(0, 0, "Depth m".pad_start(label_width) + "Recov.".pad_start(recovery_width - 1), Style {
    bold: true,
  })

  for line in lines {
    recovery = if hole.recovered(line.span) == 0 {
      "lost"
    } else {
      "{report.recovery_percent(hole, line.span)}%"
    }

    is_whole = hole.recovered(line.span) == hole.thickness(line.span)
    put_marking_cut(edit frame, 0, line.row, line.label.pad_start(label_width), Style {
      bold: line.is_summary,
    })

    put_marking_cut(
      edit frame,
      label_width,
      line.row,
      recovery.pad_start(recovery_width - 1),
      Style { dim: is_whole },
    )
  }

  // The headings and the numbers get their room first, and the bars share what's left.
  values = Measure.all.map(
    measure => lines.map(line => report.reading_text(hole.average(line.span, measure), measure))
  )
  var left = label_width + recovery_width + 1
  value_widths = values.map(texts => widest(texts))
  bar_width = widest_bar(frame.columns - left, value_widths)
  for index, measure in Measure.all {
    value_width = value_widths[index]
    frame.put(left, 0, measure.title, Style { color: color(measure), bold: true })
    for at, line in lines {
      put_marking_cut(edit frame, left, line.row, values[index][at].pad_start(value_width), Style {
        bold: line.is_summary,
      })
    }

    draw_bars(edit frame, hole, lines, measure, left + value_width + 1, bar_width)
    left += column_width(measure, value_width, bar_width)
  }
}

// The widest that the bars can be if all the measures' columns are to fit in `room`.
fn widest_bar(room: Int, value_widths: [Size]) -> Size {
  for width in reverse 1..=room / Measure.all.size {
    needed = Measure.all.sum(measure => column_width(measure, value_widths[Int(measure)], width))
    if needed <= room { return width }
  }

  0
}

// A column holds its heading, or a number and its bar, and then a space.
fn column_width(measure: Measure, value_width: Size, bar_width: Size) -> Int {
  max(measure.title.char_count(), value_width + 1 + bar_width) + 1
}

// Bars start from zero, and the highest reading in view fills the width. Only a zero has no bar.
fn draw_bars(
  edit frame: Frame,
  hole: Core,
  lines: [Line],
  measure: Measure,
  left: Int,
  width: Size,
) {
  highest = lines.filter_map(line => hole.average(line.span, measure)?.units).max() else return
  if highest == 0 { return }
  for line in lines {
    value = hole.average(line.span, measure) else continue
    length =
      value.units.mul_div(width * 8, highest, :up) else panic("no bar is wider than its track")
    bar = "█".repeat(length / 8) + eighths[length % 8]
    frame.put(left, line.row, bar, Style {
      color: if line.is_summary { :usual } else { color(measure) },
    })
  }
}

fn widest(texts: [Text]) -> Size { texts.map(text => text.char_count()).max() else 0 }
