// Reads a hole's samples from CSV.
import system { unquoted_line }
import ./sample { Measure, Meters, Millionths, Reading, Sample }
import ./sheet { Record, Sheet, Unreadable, folded, is_as_written, is_blank_cell }

const columns: [Str] = ["from_m", "to_m", "recovered_m", "hardness", "fractures", "copper"]

// These name the hole, and none is required.
const hole_columns: [Str] = ["hole", "hole_id", "holeid", "bhid", "dhid"]

// A hole's name, and the line that gives it.
pub data HoleName { text: Text, line: Size }

// What can be wrong with the samples, besides what `sheet` finds.
pub type Problem =
  | no_samples
  | bad_reading(Measure)
  | too_much_recovered
  | reading_without_core
  | overlap(other_line: Size)
  | other_hole(name: Text, first: HoleName)

pub data Invalid { line: Size, problem: Problem }

pub Invalid is Shown {
  fn text(self) -> LogLine {
    reason: LogLine = match @problem {
      :no_samples => "there are no samples below the header"
      :bad_reading(measure) =>
        "{measure.name} must be a number from 0 to 9e12, or blank if it wasn't measured"
      :too_much_recovered => "recovered_m is more than was drilled"
      :reading_without_core => "no core was recovered, so the readings must be blank"
      :overlap(other_line) => "this sample overlaps the one on line {other_line}"
      :other_hole(name, first) => {
        (here, there) = (unquoted_line(name), unquoted_line(first.text))
        "this row is from hole {here}, but line {first.line} is from hole {there}"
      }
    }

    "line {@line}: {reason}"
  }
}

type Row { line: Size, sample: Sample }

// Returns the samples from the top down. A gap between rows becomes a sample of lost core.
pub fn parse(text: Str) -> List<Sample> fails Unreadable | Invalid {
  claim if succeeds { result.size > 0 and sample.is_unbroken(result) }
  claim if succeeds { is_hole_of(result, read_rows(text)) }

  // A file of sound rows is only refused if two of them overlap.
  claim if read_rows(text) returns rows { succeeds == are_apart(rows) }

  listed = read_rows(text)
  fill_gaps(listed.sorted_by(row => row.sample.top))
}

// Every row is kept as it was read. All that's added is lost core, and never at an end of the hole
// or beside more that was added, so each gap is one sample.
spec fn is_hole_of(samples: [Sample], rows: [Row]) -> Bool {
  (every row in rows { samples.has(row.sample) }) and every at, one in samples {
    is_listed(one, rows)
      or (is_lost(one) and 0 < at < samples.size - 1 and is_listed(samples[at + 1], rows))
  }
}

spec fn is_listed(one: Sample, rows: [Row]) -> Bool {
  any row in rows { row.sample == one }
}

spec fn is_lost(one: Sample) -> Bool {
  one.recovered == 0 and one.hardness is none and one.fractures is none and one.copper is none
}

spec fn are_apart(rows: [Row]) -> Bool {
  every second in 0..rows.size {
    every first in 0..second {
      rows[first].sample.bottom <= rows[second].sample.top
        or rows[second].sample.bottom <= rows[first].sample.top
    }
  }
}

fn fill_gaps(rows: [Row]) -> List<Sample> {
  proved require rows.size > 0
  proved require every at in 1..rows.size { rows[at - 1].sample.top <= rows[at].sample.top }
  claim if succeeds {
    result.size > 0 and sample.is_unbroken(result) and is_hole_of(result, rows)
  }

  claim succeeds == are_apart(rows)

  var samples: List<Sample> = [rows[0].sample]
  for at in 1..rows.size {
    invariant samples.size > 0 and samples[samples.size - 1] == rows[at - 1].sample

    // No row so far has been left out.
    invariant every done in rows[..at] { samples.has(done.sample) }

    // All that has been added is lost core, each time just above a row.
    invariant every index, one in samples {
      is_listed(one, rows)
        or (is_lost(one) and 0 < index < samples.size - 1 and is_listed(samples[index + 1], rows))
    }

    invariant every done in rows[..at] { done.sample.bottom <= rows[at - 1].sample.bottom }

    row = rows[at]
    reached = samples[samples.size - 1].bottom
    if row.sample.top < reached {
      fail Invalid { line: row.line, problem: :overlap(rows[at - 1].line) }
    }

    if row.sample.top > reached {
      samples.push(Sample { top: reached, bottom: row.sample.top, recovered: 0 })
    }

    samples.push(row.sample)
  }

  samples
}

fn read_rows(text: Str) -> List<Row> {
  // It keeps a sample for each record below the header.
  spec records = sheet.records_of(text)
  claim if succeeds { 0 < result.size == records.size - 1 }
  claim if succeeds {
    every read_sample(_) returned found { is_listed(found, result) }
  }

  claim if succeeds {
    every row in result {
      any read_sample(_) returned found { found == row.sample }
    }
  }

  claim if succeeds { is_one_hole(records[0], records[1..]) }

  // The names come from the first record, and each sample's cells are a record, unchanged.
  claim before read_sample(record) {
    records.size > 0 and sheet.are_names_in(record.names, records[0])
  }

  claim before read_sample(record) {
    any written in records { is_as_written(record.cells, written) }
  }

  var file = Sheet.open(text, columns), rows = List<Row>()
  var holes = List<HoleName?>.filled(file.names.size, none)
  while file.next() {
    invariant rows.size < records.size and file.unread() == records[rows.size + 1..]
    invariant sheet.are_names_in(file.names, records[0]) and holes.size == file.names.size

    // Each record so far agrees with the first name in each column, and so with the others.
    invariant every written in records[1..rows.size + 1] { is_from(holes, file.names, written) }

    record = file.record()
    found = {
      check_hole(edit holes, record)
      read_sample(record)
    } catch Problem(problem) {
      fail Invalid { line: record.line, problem }
    }

    rows.push(Row { line: record.line, sample: found })
  }

  if rows.is_empty() {
    fail Invalid { line: file.header_line, problem: :no_samples }
  }

  rows
}

// No column of hole names has two different ones.
spec fn is_one_hole(header: [List<u8>], records: [List<List<u8>>]) -> Bool {
  every at, heading in header {
    if is_hole_heading(folded(heading)) {
      every one in records {
        every other in records {
          if has_name(one, at) and has_name(other, at) { folded(one[at]) == folded(other[at]) }
        }
      }
    }
  }
}

// Wherever the record names a hole, it's the one that `holes` has for that column.
spec fn is_from(holes: [HoleName?], names: [Text], record: [List<u8>]) -> Bool {
  every at, bytes in record {
    if at < holes.size and at < names.size { is_cell_from(holes[at], names[at], bytes) }
  }
}

spec fn is_cell_from(hole: HoleName?, column: Str, bytes: [u8]) -> Bool {
  if is_hole_heading(column.bytes) and not is_blank_cell(bytes) {
    hole is some(name) and name.text.bytes.lower_ascii() == folded(bytes)
  }
}

spec fn is_hole_heading(name: [u8]) -> Bool {
  name == "hole" or name == "hole_id" or name == "holeid" or name == "bhid" or name == "dhid"
}

spec fn has_name(record: [List<u8>], at: Int) -> Bool {
  0 <= at < record.size and not is_blank_cell(record[at])
}

// Only a blank is a missing reading, and only a number is a reading. One of up to six places is
// kept exactly.
spec fn is_read_from(reading: Reading?, text: Str) -> Bool {
  (reading is none) == text.is_empty()
    and if Millionths.read(text) is some(exact) {
      reading?.units == exact.units
    } else {
      reading is none or text.to_float() is not none
    }
}

// `firsts` has the first hole that each column named, if it has named one yet.
fn check_hole(edit firsts: List<HoleName?>, record: Record) {
  require firsts.size == record.names.size == record.cells.size
  claim firsts.size == old firsts.size
  claim every at, first in old firsts { first is none or firsts[at] == first }
  claim if succeeds {
    every at, text in record.cells { is_cell_from(firsts[at], record.names[at], text.bytes) }
  }

  for at, text in record.cells {
    if not hole_columns.has(record.names[at]) or text.is_blank() { continue }
    name = text.trim()
    if firsts[at] is some(first) {
      if name.lower_ascii() != first.text.lower_ascii() { fail Problem.other_hole(name, first) }
    } else {
      firsts[at] = HoleName { text: name, line: record.line }
    }
  }
}

fn read_sample(record: Record) -> Sample {
  claim if succeeds {
    Meters.read(record.cell("from_m"))?.units == result.top
      and Meters.read(record.cell("to_m"))?.units == result.bottom
      and Meters.read(record.cell("recovered_m"))?.units == result.recovered
      and is_read_from(result.reading(:hardness), record.cell("hardness"))
      and is_read_from(result.reading(:fractures), record.cell("fractures"))
      and is_read_from(result.reading(:copper), record.cell("copper"))
  }

  top = record.length("from_m")
  bottom = record.length("to_m")
  recovered = record.length("recovered_m")
  hardness = read_reading(record, :hardness)
  fractures = read_reading(record, :fractures)
  copper = read_reading(record, :copper)

  record.check_depths(top, bottom)
  if recovered > bottom - top { fail Problem.too_much_recovered }
  has_reading = hardness is not none or fractures is not none or copper is not none
  if recovered == 0 and has_reading { fail Problem.reading_without_core }
  Sample { top, bottom, recovered, hardness, fractures, copper }
}

fn read_reading(record: Record, measure: Measure) -> Reading? {
  text = record.cell(measure.name)
  if text.is_empty() { return none }

  // Labs write codes such as -99 for "not measured", which mustn't get into an average.
  if text.starts_with("-") { fail Problem.bad_reading(measure) }
  reading = (Millionths.read(text) else read_rounded(text)) else fail Problem.bad_reading(measure)
  reading
}

// For a number with more places than a Reading has, as when a spreadsheet has divided by 3.
fn read_rounded(text: Str) -> Millionths? { Millionths.from_float(try text.to_float(), :half_even) }
