// Reads a log that was saved, and finds its zones in today's samples.
import csv
import ./core { Span }
import ./sample { Cm, meters }
import ./sample_file { Invalid, Problem, Record }
import ./zoning { Zoning }

const columns: [Str] = ["from_m", "to_m"]

// Why a row that could be read can't be used.
pub type Mismatch =
  | not_joined(top: Cm, reached: Cm)
  | no_edge(depth: Cm)
  | too_thin(thickness: Cm, minimum: Cm)

pub type Unusable = unreadable(Invalid) | no_zones | mismatch(line: Size, Mismatch)

pub Unusable is Shown {
  fn text(self) -> LogLine {
    match self {
      :unreadable(invalid) => "{invalid}"
      :no_zones => "there are no zones below the header"
      :mismatch(line, mismatch) => "line {line}: {reason(mismatch)}"
    }
  }
}

fn reason(mismatch: Mismatch) -> LogLine {
  match mismatch {
    :not_joined(top, reached) =>
      "this zone begins at {meters(top)} m, but the one before ends at {meters(reached)} m"
    :no_edge(depth) => "no sample begins or ends at {meters(depth)} m"
    :too_thin(thickness, minimum) =>
      "this zone would be {meters(thickness)} m thick, but --min-thickness is {meters(minimum)} m"
  }
}

data Row { line: Size, top: Cm, bottom: Cm } where top < bottom

// Returns the hole and the minimum of `fresh`, with the log's boundaries.
pub fn resume(text: Str, fresh: Zoning) -> Zoning fails Unusable {
  var rows = List<Row>()
  read_rows(text, edit rows) catch invalid {
    _ = find_zones(rows, fresh, is_whole_log: false)  // A line above may be the first at fault.
    fail Unusable.unreadable(invalid)
  }

  if rows.is_empty() { fail Unusable.no_zones }
  fresh.resumed_with(find_zones(rows, fresh, is_whole_log: true))
}

// Returns a zone for each row. The log's top and bottom give way to the hole's.
fn find_zones(rows: [Row], fresh: Zoning, is_whole_log: Bool) -> List<Span> {
  var zones = List<Span>()
  for at, row in rows {
    zone = {
      if at > 0 and row.top != rows[at - 1].bottom {
        fail Mismatch.not_joined(row.top, rows[at - 1].bottom)
      }

      find_zone(row, fresh, is_first: at == 0, is_last: is_whole_log and at == rows.size - 1)
    } catch mismatch {
      fail Unusable.mismatch(row.line, mismatch)
    }

    zones.push(zone)
  }

  zones
}

fn find_zone(row: Row, fresh: Zoning, is_first: Bool, is_last: Bool) -> Span {
  hole = fresh.hole
  top = hole.edge_at(row.top) else fail Mismatch.no_edge(row.top)
  bottom = hole.edge_at(row.bottom) else fail Mismatch.no_edge(row.bottom)
  zone = Span {
    start: if is_first { 0 } else { top },
    end: if is_last { hole.samples.size } else { bottom },
  }

  thickness = hole.thickness(zone)
  if thickness < fresh.min_thickness { fail Mismatch.too_thin(thickness, fresh.min_thickness) }
  zone
}

// If this fails, `rows` has all those above the mistake.
fn read_rows(text: Str, edit rows: List<Row>) fails Invalid {
  var reader = csv.reader(text, ',')
  if not next_record(edit reader) { fail Invalid { line: 1, problem: :no_column(columns[0]) } }
  names = sample_file.read_header(reader.row, columns) catch problem {
    fail Invalid { line: reader.line, problem }
  }

  while next_record(edit reader) {
    if sample_file.is_empty_row(reader) { continue }
    row = read_row(Record { names, cells: reader.row }, reader.line) catch problem {
      fail Invalid { line: reader.line, problem }
    }

    rows.push(row)
  }
}

fn next_record(edit reader: csv.Reader) -> Bool {
  reader.next() catch e { fail Invalid { line: e.line, problem: :broken_csv(e.kind) } }
}

fn read_row(record: Record, line: Size) -> Row {
  if record.cells.size != record.names.size { fail Problem.wrong_cell_count }
  top = sample_file.read_length(record, "from_m")
  bottom = sample_file.read_length(record, "to_m")
  if bottom <= top { fail Problem.upside_down }
  Row { line, top, bottom }
}
