// Reads the kind of CSV that holds the samples or a log: a header that names the columns, and then
// a row for each interval of the hole.
import csv
import ./sample { Cm, Meters }

// What can be wrong with either kind of file.
pub type Problem =
  | broken_csv(csv.ErrorKind)
  | no_column(Text)
  | repeated_column(Text)
  | hidden_row
  | wrong_cell_count
  | bad_length(column: Text)
  | upside_down

pub data Unreadable { line: Size, problem: Problem }

pub Unreadable is Shown {
  fn text(self) -> LogLine {
    reason: LogLine = match @problem {
      :broken_csv(kind) => "{kind.message()}{advice(kind)}"
      :no_column(name) => "there's no column called {name}"
      :repeated_column(name) => "more than one column is called {name}"
      :hidden_row => "a quoted cell runs over several lines, and may hide a row"
      :wrong_cell_count => "this row doesn't have as many cells as the header"
      :bad_length(column) => "{column} must be meters in whole centimeters, 0 or more, as in 12.35"
      :upside_down => "to_m must be deeper than from_m"
    }

    "line {@line}: {reason}"
  }
}

// The library only gives its advice in a message that doesn't begin with the line.
table advice(kind: csv.ErrorKind) -> LogLine {
  :bare_quote       => " (put the whole cell in quotes, and double any quote inside it)"
  :text_after_quote => " (a quote inside a quoted cell has to be doubled)"
  :bare_cr          => " (a line has to end in LF or CRLF)"
  else              => ""
}

// A file that's being read. `names` has each column's heading, trimmed and in lower case.
pub type Sheet {
  reader: csv.Reader,
  pub readonly names: List<Text>,
  pub readonly header_line: Size,
}
  claim is_plain(@reader)

// Reads the header, which has to have each of the `needed` columns just once.
pub fn Sheet.open(text: Str, needed: [Str]) -> Sheet fails Unreadable {
  spec records = records_of(text)
  claim if succeeds {
    records.size > 0 and are_names_in(result.names, records[0]) and result.unread() == records[1..]
  }

  var reader = csv.reader(text, ',')
  if not skip_to_record(edit reader) { fail Unreadable { line: 1, problem: :no_column(needed[0]) } }
  line = reader.line
  check_cells(reader, reader.row.size)
  names = reader.row.map(heading => heading.trim().lower_ascii())
  for column in needed {
    times = names.count(name => name == column)
    if times == 0 { fail Unreadable { line, problem: :no_column(column) } }
    if times > 1 { fail Unreadable { line, problem: :repeated_column(column) } }
  }

  Sheet { reader, names, header_line: line }
}

// Moves on to the next row that isn't blank. Returns false if there's none.
pub fn Sheet.next(edit self) -> Bool fails Unreadable {
  spec before = (old self).unread()
  claim @names == old @names
  claim if succeeds { result == (before.size > 0) }
  claim if succeeds and result {
    is_as_written(@record().cells, before[0]) and @unread() == before[1..]
  }

  if not skip_to_record(edit @reader) { return false }
  check_cells(@reader, @names.size)
  true
}

// The row that `next` has reached.
pub fn Sheet.record(self) -> Record {
  Record { line: @reader.line, names: @names, cells: @reader.row }
}

// Reads as far as the next row that isn't blank. Returns false if there's none.
fn skip_to_record(edit reader: csv.Reader) -> Bool {
  proved require is_plain(reader)
  spec before = records_in((old reader).remaining())
  claim is_plain(reader)
  claim if succeeds { result == (before.size > 0) }
  claim if succeeds and result {
    is_as_written(reader.row, before[0]) and records_in(reader.remaining()) == before[1..]
  }

  loop {
    invariant is_plain(reader) and records_in(reader.remaining()) == before

    has_row = reader.next() catch e {
      fail Unreadable { line: e.line, problem: :broken_csv(e.kind) }
    }

    if not has_row { return false }
    if not is_blank_row(reader.row) { return true }
  }
}

// A spreadsheet writes a blank row as a line of commas.
fn is_blank_row(cells: [Text]) -> Bool { cells.all(text => text.is_blank()) }

// Fails unless the reader's cells make exactly one row. Two ditto marks are valid CSV for one long
// cell, which takes in the end of one row and the start of the next.
fn check_cells(reader: csv.Reader, header_size: Size) {
  line = reader.line
  for text in reader.row {
    has_line_break = text.bytes.any(byte => byte is '\n' | '\r')
    if has_line_break and text.count(",") >= header_size - 1 {
      fail Unreadable { line, problem: :hidden_row }
    }
  }

  if reader.row.size != header_size { fail Unreadable { line, problem: :wrong_cell_count } }
}

// A row's cells, the names of their columns, and the line where it begins.
pub data Record { line: Size, names: [Text], cells: [Text] }

// The column has to be one of those that the sheet was opened for.
pub fn Record.cell(self, column: Str) -> Str {
  claim any at, text in @cells { @names.get(at) == column and result == text.trim() }

  position = @names.find_where(name => name == column) else panic("the header has every column")
  @cells[position].trim()
}

pub fn Record.length(self, column: Str) -> Cm fails Unreadable {
  length = if Meters.read(@cell(column)) is some(written) { Cm.of(written.units) } else { none }
  length else fail Unreadable { line: @line, problem: :bad_length(column) }
}

pub fn Record.check_depths(self, top: Cm, bottom: Cm) fails Unreadable {
  claim succeeds == (top < bottom)

  if bottom <= top { fail Unreadable { line: @line, problem: :upside_down } }
}

// The rest is the terms that claims use for what a file says.

// The cells of each row that isn't blank. The first is the header.
pub spec fn records_of(file: [u8]) -> [List<List<u8>>] { records_in(csv.without_bom(file, true)) }

spec fn records_in(text: [u8]) -> [List<List<u8>>] {
  csv.table_of(text, ',').filter(record => not is_blank_record(record))
}

// The records that `next` has still to return.
pub spec fn Sheet.unread(self) -> [List<List<u8>>] { records_in(@reader.remaining()) }

spec fn is_blank_record(record: [List<u8>]) -> Bool {
  every bytes in record { is_blank_cell(bytes) }
}

pub spec fn is_blank_cell(bytes: [u8]) -> Bool {
  every char in utf8_chars(bytes) { is_blank_char(char) }
}

pub spec fn is_as_written(cells: [Text], written: [List<u8>]) -> Bool {
  cells.size == written.size and every at, text in cells { text.bytes == written[at] }
}

pub spec fn are_names_in(names: [Text], header: [List<u8>]) -> Bool {
  names.size == header.size and every at, name in names { name.bytes == folded(header[at]) }
}

pub spec fn folded(bytes: [u8]) -> [u8] { bytes.trim().lower_ascii() }

// It splits at commas, and skips lines that have nothing on them.
spec fn is_plain(reader: csv.Reader) -> Bool {
  reader.separator_byte() == ',' and not reader.is_exact()
}
