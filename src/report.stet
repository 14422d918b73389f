// The finished log, and how its numbers are written.
import csv
import unicode
import ./core { Core, Span }
import ./log_rules
import ./sample { Measure, Reading, meters }
import ./zoning { Zoning }

pub const headings: List<Text> = ["Zone", "From m", "To m", "Length m", "Recovered m", "%"]
  + Measure.all.map(measure => "{measure.title}")

// One row of the log, with a cell for each of `headings`.
pub fn cells(name: Str, hole: Core, span: Span) -> List<Text> {
  require span.end <= hole.samples.size
  claim log_rules.is_shown_row(result, name, hole.samples[span.start..span.end])

  averages = Measure.all.map(measure => reading_text(hole.average(span, measure), measure))
  extent(name, hole, span) + averages
}

// One row of the CSV. Averages have all their places, and one that's missing is blank.
fn saved_cells(name: Str, hole: Core, span: Span) -> List<Text> {
  require span.end <= hole.samples.size
  claim log_rules.is_saved_row(result, name, hole.samples[span.start..span.end])

  averages = Measure.all.map(measure => hole.average(span, measure)?.text() else "")
  lengths = Measure.all.map(measure => "{meters(hole.total(span, measure).length)}")
  extent(name, hole, span) + averages + lengths
}

fn extent(name: Str, hole: Core, span: Span) -> List<Text> {
  require span.end <= hole.samples.size
  claim log_rules.is_extent(result, name, hole.samples[span.start..span.end])

  [
    name,
    "{meters(hole.depth(span.start))}",
    "{meters(hole.depth(span.end))}",
    "{meters(hole.thickness(span))}",
    "{meters(hole.recovered(span))}",
    recovery_percent(hole, span),
  ]
}

// The printed log, which is a table and then any cautions about its averages.
pub fn printed_log(zoning: Zoning) -> Text {
  claim any unicode.format_table(rows, _) returned text {
    result == text + cautions(zoning)
      and log_rules.is_printed_log(rows, zoning.zones(), zoning.hole.samples)
  }

  unicode.format_table(printed_rows(zoning), List.filled(headings.size, unicode.Align.right))
    + cautions(zoning)
}

// A row for each zone, and one for the whole hole.
fn printed_rows(zoning: Zoning) -> List<List<Text>> {
  claim log_rules.is_printed_log(result, zoning.zones(), zoning.hole.samples)

  var rows: List<List<Text>> = [headings]
  for at, zone in zoning.zones() { rows.push(cells("{at + 1}", zoning.hole, zone)) }
  rows.push(cells("Hole", zoning.hole, zoning.hole.whole()))
  rows
}

// By row, and then by column.
fn cautions(zoning: Zoning) -> Text {
  hole = zoning.hole
  var lines = ""
  for at, zone in zoning.zones() {
    for measure in Measure.all { lines.add(caution("Zone {at + 1}", hole, zone, measure)) }
  }

  for measure in Measure.all { lines.add(caution("Hole", hole, hole.whole(), measure)) }
  lines
}

// A line if the average rests on less than half of its row's length, and otherwise nothing.
fn caution(name: Str, hole: Core, span: Span, measure: Measure) -> Text {
  require span.end <= hole.samples.size
  spec weighed = core.measured_length(hole.samples[span.start..span.end], measure)
  claim (result != "") == (weighed != 0 and 2 * weighed < hole.thickness(span))

  (measured, length) = (hole.total(span, measure).length, hole.thickness(span))
  if measured == 0 or measured >= length - measured { return "" }
  "{name}: the {measure.name} average rests on only {meters(measured)} of {meters(length)} m.\n"
}

pub fn saved_log(zoning: Zoning) -> Text {
  claim csv.is_written_table(result, saved_rows(zoning), ',', true)

  rows = saved_rows(zoning)
  var out = csv.Writer.for_people(',')
  for at, row in rows {
    // The text so far reads back as the rows so far.
    invariant csv.is_written_table(out.pending_text(), rows[..at], ',', true)

    spec before = out
    out.write_row(row)
    proof csv.written_table_grows(out.pending_text(), before.pending_text(), rows, at, before)
  }

  out.take_text()
}

fn saved_rows(zoning: Zoning) -> List<List<Text>> {
  claim log_rules.is_saved_log(result, zoning.zones(), zoning.hole.samples)
  claim every row in result { row.size > 0 }

  names: List<Text> = ["zone", "from_m", "to_m", "length_m", "recovered_m", "recovered_percent"]
  averages = Measure.all.map(measure => "{measure.name}")
  lengths = Measure.all.map(measure => "{measure.name}_measured_m")
  var rows: List<List<Text>> = [names + averages + lengths]
  for at, zone in zoning.zones() { rows.push(saved_cells("{at + 1}", zoning.hole, zone)) }
  rows
}

// It's rounded down, so that 100.0 means that nothing was lost.
pub fn recovery_percent(hole: Core, span: Span) -> Text {
  require span.end <= hole.samples.size
  claim result == fixed_point_text(hole.recovered(span) * 1000 / hole.thickness(span), 1)
  claim (result == "100.0") == (hole.recovered(span) == hole.thickness(span))

  proof core.recovery_is_within_thickness(hole, span)
  tenths = Int(i128(hole.recovered(span)) * 1000 / hole.thickness(span))
  prove fixed_point_text(1000, 1) == "100.0"
  "{tenths / 10}.{tenths % 10}"
}

// A trace that would round to zero is written in full.
pub fn reading_text(reading: Reading?, measure: Measure) -> Text {
  claim (result == "-") == (reading is none)
  claim if reading is some(taken) { log_rules.is_rounded(result, taken.units, measure.places) }

  value = reading else return "-"
  rounded = value.units.mul_div(1, 10.pow(sample.Millionths.places - measure.places), :half_up)
    else panic("dividing doesn't make it larger")
  if rounded == 0 and value.units != 0 { return value.text().without_trailing_zeros() }
  one = 10.pow(measure.places)
  "{rounded / one}.{(rounded % one).zero_pad(measure.places)}"
}

pub fn depth_text(hole: Core, edge: Size) -> Text { "{meters(hole.depth(edge))} m" }

pub fn span_text(hole: Core, span: Span) -> Text {
  "{meters(hole.depth(span.start))}–{meters(hole.depth(span.end))}"
}
