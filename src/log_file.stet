// Reads a log that was saved, and finds its zones in today's samples.
import csv
import ./core { Span }
import ./sample { Cm, Meters, meters }
import ./sample_file { Invalid, Problem, Record, folded, is_as_written, is_blank_record }
import ./zoning { Verdict, Zoning }

const columns: [Str] = ["from_m", "to_m"]

// Why a row that could be read can't be used.
pub type Mismatch =
  | not_joined(top: Cm, reached: Cm)
  | no_edge(depth: Cm)
  | too_thin(thickness: Cm, minimum: Cm)

pub type Unusable = unreadable(Invalid) | no_zones | mismatch(line: Size, Mismatch)

pub Unusable is Shown {
  fn text(self) -> LogLine {
    match self {
      :unreadable(invalid) => "{invalid}"
      :no_zones => "there are no zones below the header"
      :mismatch(line, mismatch) => "line {line}: {reason(mismatch)}"
    }
  }
}

fn reason(mismatch: Mismatch) -> LogLine {
  match mismatch {
    :not_joined(top, reached) =>
      "this zone begins at {meters(top)} m, but the one before ends at {meters(reached)} m"
    :no_edge(depth) => "no sample begins or ends at {meters(depth)} m"
    :too_thin(thickness, minimum) =>
      "this zone would be {meters(thickness)} m thick, but --min-thickness is {meters(minimum)} m"
  }
}

data Row { line: Size, top: Cm, bottom: Cm } where top < bottom

// There's an accepted boundary at exactly each depth where one row of the log ends and the next
// begins. There's no other decision, and nothing to undo.
pub spec fn is_resumed_from(current: Zoning, text: [u8]) -> Bool {
  records = sample_file.records_of(text)
  header = records.first() else return false
  listed = without_blanks(records[1..])
  current.changes.is_empty()
    and (every edge: Size {
      current.verdict(edge) == if current.resumed.has(edge) { some(Verdict.accepted) } else { none }
    })
    and current.resumed.size == listed.size - 1
    and every at, edge in current.resumed {
      current.hole.samples.get(edge) is some(below)
        and depth_in(header, listed[at], "to_m") == below.top
        and depth_in(header, listed[at + 1], "from_m") == below.top
    }
}

spec fn without_blanks(records: [List<List<u8>>]) -> [List<List<u8>>] {
  records.filter(record => not is_blank_record(record))
}

// The centimeters that the record has under this heading.
spec fn depth_in(header: [List<u8>], record: [List<u8>], column: [u8]) -> Int? {
  at = try header.find_where(heading => folded(heading) == column)
  cell = try record.get(at)
  if cell.size > Size.max_items() { return none }  // Only a proof's text can be that long.
  Meters.read((try cell.utf8()).trim())?.units
}

// Returns the hole and the minimum of `fresh`, with the log's boundaries.
pub fn resume(text: Str, fresh: Zoning) -> Zoning fails Unusable {
  claim if succeeds {
    result.hole == fresh.hole and result.min_thickness == fresh.min_thickness
  }

  claim if succeeds { is_resumed_from(result, text) }

  var rows = List<Row>()
  read_rows(text, edit rows) catch invalid {
    _ = find_zones(rows, fresh, is_whole_log: false)  // A line above may be the first at fault.
    fail Unusable.unreadable(invalid)
  }

  if rows.is_empty() { fail Unusable.no_zones }
  fresh.resumed_with(find_zones(rows, fresh, is_whole_log: true))
}

// Returns a zone for each row. The log's top and bottom give way to the hole's.
fn find_zones(rows: [Row], fresh: Zoning, is_whole_log: Bool) -> List<Span> {
  claim if succeeds {
    result.size == rows.size and every at, zone in result {
      is_zone_of(zone, rows[at], fresh, at == 0, is_whole_log and at == rows.size - 1)
    }
  }

  claim if succeeds {
    every at in 1..rows.size {
      rows[at - 1].bottom == rows[at].top and result[at - 1].end == result[at].start
    }
  }

  var zones = List<Span>()
  for at, row in rows {
    zone = {
      if at > 0 and row.top != rows[at - 1].bottom {
        fail Mismatch.not_joined(row.top, rows[at - 1].bottom)
      }

      find_zone(row, fresh, is_first: at == 0, is_last: is_whole_log and at == rows.size - 1)
    } catch mismatch {
      fail Unusable.mismatch(row.line, mismatch)
    }

    zones.push(zone)
  }

  zones
}

spec fn is_zone_of(zone: Span, row: Row, fresh: Zoning, is_first: Bool, is_last: Bool) -> Bool {
  samples = fresh.hole.samples
  zone.end <= samples.size
    and (if is_first { zone.start == 0 } else { samples[zone.start].top == row.top })
    and (if is_last {
      zone.end == samples.size
    } else {
      samples[zone.end - 1].bottom == row.bottom
    })
    and fresh.distance(zone.start, zone.end) >= fresh.min_thickness
}

fn find_zone(row: Row, fresh: Zoning, is_first: Bool, is_last: Bool) -> Span {
  claim if succeeds { is_zone_of(result, row, fresh, is_first, is_last) }

  hole = fresh.hole
  top = hole.edge_at(row.top) else fail Mismatch.no_edge(row.top)
  bottom = hole.edge_at(row.bottom) else fail Mismatch.no_edge(row.bottom)
  zone = Span {
    start: if is_first { 0 } else { top },
    end: if is_last { hole.samples.size } else { bottom },
  }

  thickness = hole.thickness(zone)
  if thickness < fresh.min_thickness { fail Mismatch.too_thin(thickness, fresh.min_thickness) }
  zone
}

spec fn are_read_from(rows: [Row], header: [List<u8>], listed: [List<List<u8>>]) -> Bool {
  rows.size == listed.size and every at, row in rows {
    depth_in(header, listed[at], "from_m") == row.top
      and depth_in(header, listed[at], "to_m") == row.bottom
  }
}

// If this fails, `rows` has all those above the mistake.
fn read_rows(text: Str, edit rows: List<Row>) fails Invalid {
  proved require rows.is_empty()
  spec records = sample_file.records_of(text)
  claim if succeeds {
    records.size > 0 and are_read_from(rows, records[0], without_blanks(records[1..]))
  }

  var reader = csv.reader(text, ',')
  if not sample_file.find_header(edit reader) {
    fail Invalid { line: 1, problem: :no_column(columns[0]) }
  }

  names = sample_file.read_header(reader.row, columns) catch problem {
    fail Invalid { line: reader.line, problem }
  }

  prove records.size > 0 and records[1..] == csv.table_of(reader.remaining(), ',')
  prove names.size == records[0].size
    and every at, name in names { name.bytes == folded(records[0][at]) }
  spec var done = 1
  while sample_file.next_record(edit reader) {
    invariant reader.separator_byte() == ',' and not reader.is_exact()
    invariant 1 <= done <= records.size and records[done..] == csv.table_of(reader.remaining(), ',')
    invariant are_read_from(rows, records[0], without_blanks(records[1..done]))

    prove is_as_written(reader.row, records[done])
    spec done += 1
    if sample_file.is_empty_row(reader) { continue }
    row = read_row(Record { names, cells: reader.row }, reader.line) catch problem {
      fail Invalid { line: reader.line, problem }
    }

    proof is_depth_in(records[0], records[done - 1], names, reader.row, "from_m", row.top)
    proof is_depth_in(records[0], records[done - 1], names, reader.row, "to_m", row.bottom)
    prove without_blanks(records[1..done])
      == without_blanks(records[1..done - 1]) + [records[done - 1]]
    rows.push(row)
  }
}

spec fn gives(names: [Text], cells: [Text], column: Str, depth: Int) -> Bool {
  names.find_where(name => name == column) is some(at)
    and at < cells.size
    and Meters.read(cells[at].trim())?.units == depth
}

// What's read from a row's text is what the file's bytes say.
proof fn is_depth_in(
  header: [List<u8>],
  record: [List<u8>],
  names: [Text],
  cells: [Text],
  column: Str,
  depth: Int,
) {
  require names.size == header.size and every at, name in names { name.bytes == folded(header[at]) }
  require is_as_written(cells, record) and gives(names, cells, column, depth)
  claim depth_in(header, record, column) == depth
}

fn read_row(record: Record, line: Size) -> Row {
  claim if succeeds {
    gives(record.names, record.cells, "from_m", result.top)
      and gives(record.names, record.cells, "to_m", result.bottom)
  }

  sample_file.check_cells(record.cells, record.names.size)
  top = sample_file.read_length(record, "from_m")
  bottom = sample_file.read_length(record, "to_m")
  if bottom <= top { fail Problem.upside_down }
  Row { line, top, bottom }
}
