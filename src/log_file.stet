// Reads a log that was saved, and finds its zones in today's samples.
import ./core { Span }
import ./sample { Cm, Meters, meters }
import ./sheet { Record, Sheet, Unreadable, are_names_in, folded, is_as_written }
import ./zoning { Verdict, Zoning }

const columns: [Str] = ["from_m", "to_m"]

// Why a row that could be read can't be used.
pub type Mismatch =
  | not_joined(top: Cm, reached: Cm)
  | no_edge(depth: Cm)
  | too_thin(thickness: Cm, minimum: Cm)

pub type Unusable = unreadable(Unreadable) | no_zones | mismatch(line: Size, Mismatch)

pub Unusable is Shown {
  fn text(self) -> LogLine {
    match self {
      :unreadable(fault) => "{fault}"
      :no_zones => "there are no zones below the header"
      :mismatch(line, mismatch) => "line {line}: {reason(mismatch)}"
    }
  }
}

fn reason(mismatch: Mismatch) -> LogLine {
  match mismatch {
    :not_joined(top, reached) =>
      "this zone begins at {meters(top)} m, but the one before ends at {meters(reached)} m"
    :no_edge(depth) => "no sample begins or ends at {meters(depth)} m"
    :too_thin(thickness, minimum) =>
      "this zone would be {meters(thickness)} m thick, but --min-thickness is {meters(minimum)} m"
  }
}

data Row { line: Size, top: Cm, bottom: Cm } where top < bottom

// There's an accepted boundary at exactly each depth where one row of the log ends and the next
// begins. There's no other decision, and nothing to undo.
pub spec fn is_resumed_from(current: Zoning, text: [u8]) -> Bool {
  records = sheet.records_of(text)
  header = records.first() else return false
  listed = records[1..]
  current.changes.is_empty()
    and (every edge: Size {
      current.verdict(edge) == if current.resumed.has(edge) { some(Verdict.accepted) } else { none }
    })
    and current.resumed.size == listed.size - 1
    and every at, edge in current.resumed {
      current.hole.samples.get(edge) is some(below)
        and depth_in(header, listed[at], "to_m") == below.top
        and depth_in(header, listed[at + 1], "from_m") == below.top
    }
}

// The centimeters that the record has under this heading.
spec fn depth_in(header: [List<u8>], record: [List<u8>], column: [u8]) -> Int? {
  at = try header.find_where(heading => folded(heading) == column)
  cell = try record.get(at)
  if cell.size > Size.max_items() { return none }  // Only a proof's text can be that long.
  Meters.read((try cell.utf8()).trim())?.units
}

// Returns the hole and the minimum of `fresh`, with the log's boundaries.
pub fn resume(text: Str, fresh: Zoning) -> Zoning fails Unusable {
  claim if succeeds {
    result.hole == fresh.hole and result.min_thickness == fresh.min_thickness
  }

  claim if succeeds { is_resumed_from(result, text) }

  var rows = List<Row>()
  read_rows(text, edit rows) catch fault {
    _ = find_zones(rows, fresh, is_whole_log: false)  // A line above may be the first at fault.
    fail Unusable.unreadable(fault)
  }

  if rows.is_empty() { fail Unusable.no_zones }
  fresh.resumed_with(find_zones(rows, fresh, is_whole_log: true))
}

// Returns a zone for each row. The log's top and bottom give way to the hole's.
fn find_zones(rows: [Row], fresh: Zoning, is_whole_log: Bool) -> List<Span> {
  claim if succeeds {
    result.size == rows.size and every at, zone in result {
      is_zone_of(zone, rows[at], fresh, at == 0, is_whole_log and at == rows.size - 1)
    }
  }

  claim if succeeds {
    every at in 1..rows.size {
      rows[at - 1].bottom == rows[at].top and result[at - 1].end == result[at].start
    }
  }

  var zones = List<Span>()
  for at, row in rows {
    zone = {
      if at > 0 and row.top != rows[at - 1].bottom {
        fail Mismatch.not_joined(row.top, rows[at - 1].bottom)
      }

      find_zone(row, fresh, is_first: at == 0, is_last: is_whole_log and at == rows.size - 1)
    } catch mismatch {
      fail Unusable.mismatch(row.line, mismatch)
    }

    zones.push(zone)
  }

  zones
}

spec fn is_zone_of(zone: Span, row: Row, fresh: Zoning, is_first: Bool, is_last: Bool) -> Bool {
  samples = fresh.hole.samples
  zone.end <= samples.size
    and (if is_first { zone.start == 0 } else { samples[zone.start].top == row.top })
    and (if is_last {
      zone.end == samples.size
    } else {
      samples[zone.end - 1].bottom == row.bottom
    })
    and fresh.distance(zone.start, zone.end) >= fresh.min_thickness
}

fn find_zone(row: Row, fresh: Zoning, is_first: Bool, is_last: Bool) -> Span {
  claim if succeeds { is_zone_of(result, row, fresh, is_first, is_last) }

  hole = fresh.hole
  top = hole.edge_at(row.top) else fail Mismatch.no_edge(row.top)
  bottom = hole.edge_at(row.bottom) else fail Mismatch.no_edge(row.bottom)
  zone = Span {
    start: if is_first { 0 } else { top },
    end: if is_last { hole.samples.size } else { bottom },
  }

  thickness = hole.thickness(zone)
  if thickness < fresh.min_thickness { fail Mismatch.too_thin(thickness, fresh.min_thickness) }
  zone
}

spec fn are_read_from(rows: [Row], header: [List<u8>], listed: [List<List<u8>>]) -> Bool {
  rows.size == listed.size and every at, row in rows {
    depth_in(header, listed[at], "from_m") == row.top
      and depth_in(header, listed[at], "to_m") == row.bottom
  }
}

// If this fails, `rows` has all those above the mistake.
fn read_rows(text: Str, edit rows: List<Row>) fails Unreadable {
  proved require rows.is_empty()
  spec records = sheet.records_of(text)
  claim if succeeds {
    records.size > 0 and are_read_from(rows, records[0], records[1..])
  }

  var file = Sheet.open(text, columns)
  while file.next() {
    invariant rows.size < records.size and file.unread() == records[rows.size + 1..]

    // Each row so far has the depths that its record gives.
    invariant are_read_from(rows, records[0], records[1..rows.size + 1])

    record = file.record()
    row = read_row(record)
    spec written = records[rows.size + 1]
    proof is_depth_in(records[0], written, record.names, record.cells, "from_m", row.top)
    proof is_depth_in(records[0], written, record.names, record.cells, "to_m", row.bottom)
    rows.push(row)
  }
}

spec fn gives(names: [Text], cells: [Text], column: Str, depth: Int) -> Bool {
  names.find_where(name => name == column) is some(at)
    and at < cells.size
    and Meters.read(cells[at].trim())?.units == depth
}

// What's read from a row's text is what the file's bytes say.
proof fn is_depth_in(
  header: [List<u8>],
  record: [List<u8>],
  names: [Text],
  cells: [Text],
  column: Str,
  depth: Int,
) {
  require are_names_in(names, header)
  require is_as_written(cells, record) and gives(names, cells, column, depth)
  claim depth_in(header, record, column) == depth
}

fn read_row(record: Record) -> Row {
  claim if succeeds {
    gives(record.names, record.cells, "from_m", result.top)
      and gives(record.names, record.cells, "to_m", result.bottom)
  }

  top = record.length("from_m")
  bottom = record.length("to_m")
  record.check_depths(top, bottom)
  Row { line: record.line, top, bottom }
}
