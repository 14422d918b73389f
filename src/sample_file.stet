// Reads a hole's samples from CSV. log_file shares its way of reading headings and depths.
import csv
import system { unquoted_line }
import ./sample { Cm, Measure, Meters, Millionths, Reading, Sample }

const columns: [Str] = ["from_m", "to_m", "recovered_m", "hardness", "fractures", "copper"]

// These name the hole, and none is required.
const hole_columns: [Str] = ["hole", "hole_id", "holeid", "bhid", "dhid"]

// A hole's name, and the line that gives it.
pub data HoleName { text: Text, line: Size }

pub type Problem =
  | broken_csv(csv.ErrorKind)
  | no_column(Text)
  | repeated_column(Text)
  | no_samples
  | hidden_row
  | wrong_cell_count
  | bad_length(column: Text)
  | bad_reading(Measure)
  | upside_down
  | too_much_recovered
  | reading_without_core
  | overlap(other_line: Size)
  | other_hole(name: Text, first: HoleName)

pub data Invalid { line: Size, problem: Problem }

pub Invalid is Shown {
  fn text(self) -> LogLine {
    reason: LogLine = match @problem {
      :broken_csv(kind) => "{kind.message()}{advice(kind)}"
      :no_column(name) => "there's no column called {name}"
      :repeated_column(name) => "more than one column is called {name}"
      :no_samples => "there are no samples below the header"
      :hidden_row => "a quoted cell runs over several lines, and may hide a row"
      :wrong_cell_count => "this row doesn't have as many cells as the header"
      :bad_length(column) => "{column} must be meters in whole centimeters, 0 or more, as in 12.35"
      :bad_reading(measure) =>
        "{measure.name} must be a number from 0 to 9e12, or blank if it wasn't measured"
      :upside_down => "to_m must be deeper than from_m"
      :too_much_recovered => "recovered_m is more than was drilled"
      :reading_without_core => "no core was recovered, so the readings must be blank"
      :overlap(other_line) => "this sample overlaps the one on line {other_line}"
      :other_hole(name, first) => {
        (here, there) = (unquoted_line(name), unquoted_line(first.text))
        "this row is from hole {here}, but line {first.line} is from hole {there}"
      }
    }

    "line {@line}: {reason}"
  }
}

// The library only gives its advice in a message that doesn't begin with the line.
table advice(kind: csv.ErrorKind) -> LogLine {
  :bare_quote       => " (put the whole cell in quotes, and double any quote inside it)"
  :text_after_quote => " (a quote inside a quoted cell has to be doubled)"
  :bare_cr          => " (a line has to end in LF or CRLF)"
  else              => ""
}

type Row { line: Size, sample: Sample }

// Returns the samples from the top down. A gap between rows becomes a sample of lost core.
pub fn parse(text: Str) -> List<Sample> fails Invalid {
  claim if succeeds { result.size > 0 and sample.is_unbroken(result) }
  claim if succeeds { is_hole_of(result, read_rows(text)) }

  // A file of sound rows is only refused if it has none, or if two of them overlap.
  claim if read_rows(text) returns rows { succeeds == (rows.size > 0 and are_apart(rows)) }

  listed = read_rows(text)
  fill_gaps(listed.sorted_by(row => row.sample.top))
}

// Every row is kept as it was read. All that's added is lost core, and never at an end of the hole
// or beside more that was added, so each gap is one sample.
spec fn is_hole_of(samples: [Sample], rows: [Row]) -> Bool {
  (every row in rows { samples.has(row.sample) }) and every at, one in samples {
    is_listed(one, rows)
      or (is_lost(one) and 0 < at < samples.size - 1 and is_listed(samples[at + 1], rows))
  }
}

spec fn is_listed(one: Sample, rows: [Row]) -> Bool {
  any row in rows { row.sample == one }
}

spec fn is_lost(one: Sample) -> Bool {
  one.recovered == 0 and one.hardness is none and one.fractures is none and one.copper is none
}

spec fn are_apart(rows: [Row]) -> Bool {
  every second in 0..rows.size {
    every first in 0..second {
      rows[first].sample.bottom <= rows[second].sample.top
        or rows[second].sample.bottom <= rows[first].sample.top
    }
  }
}

fn fill_gaps(rows: [Row]) -> List<Sample> {
  proved require rows.size > 0
  proved require every at in 1..rows.size { rows[at - 1].sample.top <= rows[at].sample.top }
  claim if succeeds {
    result.size > 0 and sample.is_unbroken(result) and is_hole_of(result, rows)
  }

  claim succeeds == are_apart(rows)

  var samples: List<Sample> = [rows[0].sample]
  for at in 1..rows.size {
    invariant samples.size > 0 and samples[samples.size - 1] == rows[at - 1].sample

    // No row so far has been left out.
    invariant every done in rows[..at] { samples.has(done.sample) }

    // All that has been added is lost core, each time just above a row.
    invariant every index, one in samples {
      is_listed(one, rows)
        or (is_lost(one) and 0 < index < samples.size - 1 and is_listed(samples[index + 1], rows))
    }

    invariant every done in rows[..at] { done.sample.bottom <= rows[at - 1].sample.bottom }

    row = rows[at]
    reached = samples[samples.size - 1].bottom
    if row.sample.top < reached {
      fail Invalid { line: row.line, problem: :overlap(rows[at - 1].line) }
    }

    if row.sample.top > reached {
      samples.push(Sample { top: reached, bottom: row.sample.top, recovered: 0 })
    }

    samples.push(row.sample)
  }

  samples
}

fn read_rows(text: Str) -> List<Row> {
  // It looks at every record below the header, and keeps a sample for each that isn't empty.
  spec records = records_of(text)
  claim if succeeds {
    0 < result.size == records[1..].count(record => not is_blank_record(record))
  }

  claim if succeeds {
    every read_sample(_) returned found { is_listed(found, result) }
  }

  claim if succeeds {
    every row in result {
      any read_sample(_) returned found { found == row.sample }
    }
  }

  claim if succeeds { is_one_hole(records[0], records[1..]) }

  // The names come from the first record, and each sample's cells are a record, unchanged.
  claim before read_header(cells, _) { is_as_written(cells, records[0]) }
  claim before read_sample(record) {
    any written in records { is_as_written(record.cells, written) }
  }

  claim before read_sample(record) {
    any read_header(_, _) returned header { record.names == header }
  }

  // csv.named_reader would refuse a repeated name even among the columns that aren't needed.
  var reader = csv.reader(text, ','), rows = List<Row>()
  if not find_header(edit reader) { fail Invalid { line: 1, problem: :no_column(columns[0]) } }
  header_line = reader.line
  names = read_header(reader.row, columns) catch problem {
    fail Invalid { line: header_line, problem }
  }

  var holes = List<HoleName?>.filled(names.size, none)

  prove records.size > 0 and records[1..] == csv.table_of(reader.remaining(), ',')
  spec var done = 1
  while next_record(edit reader) {
    invariant reader.separator_byte() == ',' and not reader.is_exact()
    invariant every unread in csv.table_of(reader.remaining(), ',') { records.has(unread) }
    invariant rows.size
        + csv.table_of(reader.remaining(), ',').count(record => not is_blank_record(record))
      == records[1..].count(record => not is_blank_record(record))

    // Each record so far agrees with the first name in each column, and so with the others.
    invariant 1 <= done <= records.size and records[done..] == csv.table_of(reader.remaining(), ',')
    invariant holes.size == names.size
    invariant every written in records[1..done] { is_from(holes, names, written) }

    prove is_as_written(reader.row, records[done])
    spec done += 1
    if is_empty_row(reader) { continue }
    found = {
      check_cells(reader.row, names.size)
      record = Record { names, cells: reader.row }
      check_hole(edit holes, record, reader.line)
      read_sample(record)
    } catch problem {
      fail Invalid { line: reader.line, problem }
    }

    rows.push(Row { line: reader.line, sample: found })
  }

  if rows.is_empty() { fail Invalid { line: header_line, problem: :no_samples } }
  rows
}

// The header, which is the first record that isn't blank, and all those below it.
pub spec fn records_of(text: [u8]) -> [List<List<u8>>] {
  from_header(csv.table_of(csv.without_bom(text, true), ','))
}

pub spec fn from_header(records: [List<List<u8>>]) -> [List<List<u8>>] {
  if records.size > 0 and is_blank_record(records[0]) { from_header(records[1..]) } else { records }
}

// Reads as far as the first row that isn't blank. Returns false if there's none.
pub fn find_header(edit reader: csv.Reader) -> Bool {
  proved require reader.separator_byte() == ',' and not reader.is_exact()
  spec records = from_header(csv.table_of((old reader).remaining(), ','))
  claim if succeeds and result {
    records.size > 0
      and is_as_written(reader.row, records[0])
      and records[1..] == csv.table_of(reader.remaining(), ',')
      and reader.separator_byte() == ','
      and not reader.is_exact()
  }

  while next_record(edit reader) {
    invariant reader.separator_byte() == ',' and not reader.is_exact()
    invariant from_header(csv.table_of(reader.remaining(), ',')) == records

    if not is_empty_row(reader) { return true }
  }

  false
}

pub fn next_record(edit reader: csv.Reader) -> Bool {
  reader.next() catch e { fail Invalid { line: e.line, problem: :broken_csv(e.kind) } }
}

// Returns each column's name, as it would be spelled in `needed`.
pub fn read_header(cells: [Text], needed: [Str]) -> List<Text> {
  claim if succeeds {
    result.size == cells.size
      and every at, text in cells { result[at] == text.trim().lower_ascii() }
  }

  check_cells(cells, cells.size)
  names = cells.map(text => text.trim().lower_ascii())
  for column in needed {
    times = names.count(name => name == column)
    if times == 0 { fail Problem.no_column(column) }
    if times > 1 { fail Problem.repeated_column(column) }
  }

  names
}

// Fails unless the cells make exactly one row. Two ditto marks are valid CSV for one long cell,
// which takes in the end of one row and the start of the next.
pub fn check_cells(cells: [Text], header_size: Size) {
  for text in cells {
    has_line_break = text.has('\n') or text.has('\r')
    if has_line_break and text.count(",") >= header_size - 1 { fail Problem.hidden_row }
  }

  if cells.size != header_size { fail Problem.wrong_cell_count }
}

// A spreadsheet writes an empty row as a line of commas.
pub fn is_empty_row(reader: csv.Reader) -> Bool { reader.row.all(text => text.is_blank()) }

pub spec fn is_as_written(cells: [Text], written: [List<u8>]) -> Bool {
  cells.size == written.size and every at, text in cells { text.bytes == written[at] }
}

pub spec fn is_blank_record(record: [List<u8>]) -> Bool {
  every bytes in record { is_blank_cell(bytes) }
}

spec fn is_blank_cell(bytes: [u8]) -> Bool {
  every char in utf8_chars(bytes) { is_blank_char(char) }
}

// No column of hole names has two different ones.
spec fn is_one_hole(header: [List<u8>], records: [List<List<u8>>]) -> Bool {
  every at, heading in header {
    if is_hole_heading(folded(heading)) {
      every one in records {
        every other in records {
          if has_name(one, at) and has_name(other, at) { folded(one[at]) == folded(other[at]) }
        }
      }
    }
  }
}

// Wherever the record names a hole, it's the one that `holes` has for that column.
spec fn is_from(holes: [HoleName?], names: [Text], record: [List<u8>]) -> Bool {
  every at, bytes in record {
    if at < holes.size and at < names.size { is_cell_from(holes[at], names[at], bytes) }
  }
}

spec fn is_cell_from(hole: HoleName?, column: Str, bytes: [u8]) -> Bool {
  if is_hole_heading(column.bytes) and not is_blank_cell(bytes) {
    hole is some(name) and name.text.bytes.lower_ascii() == folded(bytes)
  }
}

spec fn is_hole_heading(name: [u8]) -> Bool {
  name == "hole" or name == "hole_id" or name == "holeid" or name == "bhid" or name == "dhid"
}

spec fn has_name(record: [List<u8>], at: Int) -> Bool {
  0 <= at < record.size and not is_blank_cell(record[at])
}

pub spec fn folded(bytes: [u8]) -> [u8] { bytes.trim().lower_ascii() }

// Only a blank is a missing reading, and only a number is a reading. One of up to six places is
// kept exactly.
spec fn is_read_from(reading: Reading?, text: Str) -> Bool {
  (reading is none) == text.is_empty()
    and if Millionths.read(text) is some(exact) {
      reading?.units == exact.units
    } else {
      reading is none or text.to_float() is not none
    }
}

// A row's cells, and the names of their columns.
pub data Record { names: [Text], cells: [Text] }

// `firsts` has the first hole that each column named, if it has named one yet.
fn check_hole(edit firsts: List<HoleName?>, record: Record, line: Size) {
  require firsts.size == record.names.size == record.cells.size
  claim firsts.size == old firsts.size
  claim every at, first in old firsts { first is none or firsts[at] == first }
  claim if succeeds {
    every at, text in record.cells { is_cell_from(firsts[at], record.names[at], text.bytes) }
  }

  for at, text in record.cells {
    if not hole_columns.has(record.names[at]) or text.is_blank() { continue }
    name = text.trim()
    if firsts[at] is some(first) {
      if name.lower_ascii() != first.text.lower_ascii() { fail Problem.other_hole(name, first) }
    } else {
      firsts[at] = HoleName { text: name, line }
    }
  }
}

fn read_sample(record: Record) -> Sample {
  claim if succeeds {
    Meters.read(cell(record, "from_m"))?.units == result.top
      and Meters.read(cell(record, "to_m"))?.units == result.bottom
      and Meters.read(cell(record, "recovered_m"))?.units == result.recovered
      and is_read_from(result.reading(:hardness), cell(record, "hardness"))
      and is_read_from(result.reading(:fractures), cell(record, "fractures"))
      and is_read_from(result.reading(:copper), cell(record, "copper"))
  }

  top = read_length(record, "from_m")
  bottom = read_length(record, "to_m")
  recovered = read_length(record, "recovered_m")
  hardness = read_reading(record, :hardness)
  fractures = read_reading(record, :fractures)
  copper = read_reading(record, :copper)

  if bottom <= top { fail Problem.upside_down }
  if recovered > bottom - top { fail Problem.too_much_recovered }
  has_reading = hardness is not none or fractures is not none or copper is not none
  if recovered == 0 and has_reading { fail Problem.reading_without_core }
  Sample { top, bottom, recovered, hardness, fractures, copper }
}

pub fn read_length(record: Record, column: Str) -> Cm {
  length = Meters.read(cell(record, column)) else fail Problem.bad_length(column)
  Cm.of(length.units) else fail Problem.bad_length(column)
}

fn read_reading(record: Record, measure: Measure) -> Reading? {
  text = cell(record, measure.name)
  if text.is_empty() { return none }

  // Labs write codes such as -99 for "not measured", which mustn't get into an average.
  if text.starts_with("-") { fail Problem.bad_reading(measure) }
  reading = (Millionths.read(text) else read_rounded(text)) else fail Problem.bad_reading(measure)
  reading
}

// For a number with more places than a Reading has, as when a spreadsheet has divided by 3.
fn read_rounded(text: Str) -> Millionths? { Millionths.from_float(try text.to_float(), :half_even) }

fn cell(record: Record, column: Str) -> Str {
  claim any at, text in record.cells { record.names.get(at) == column and result == text.trim() }

  position =
    record.names.find_where(name => name == column) else panic("the header has every column")
  record.cells[position].trim()
}
