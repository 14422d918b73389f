// What the samples and a log have in common, as their two readers see it.
import ./helpers { core_from, header, noted_header, twelve }
import ./log_file { file_in_twelve, resume }
import ./sample_file { message_for, parse, parse_rows }
import ./zoning { Zoning }

fn samples_outcome(file: Str) -> Text {
  samples = parse(file) catch e { return "{e}" }
  "{samples.map(one => (one.top, one.bottom))}"
}

table Blank | text: Str {
  empty     | ""
  space     | " "
  commas    | ",,,,,"
  wide      | ", ,\t,,,,,,"
  quoted    | "\"\",\" \n\""
}

// What she might type in a column of notes.
table Note | text: Str {
  blank    | ""
  ditto    | `"`
  word     | "shale"
  commas   | `"a,b,c,d,e,f,g,h,i"`
  lines    | "\"hard,\ngrey\""
  unclosed | `"soft`
  inches   | `vein of 2"`
}

// Each row has two columns of notes.
type Notes = List<[Note; 2]> where 1 <= it.size <= 4

// Columns and cells

test "a column that's needed can't be there twice" {
  expect parse("Copper,{header}1,0,1,1,1,1,2") fails Unreadable {
    problem: :repeated_column("copper"),
    ..,
  }
}

test "a row has as many cells as the header, so a decimal comma can't move its readings" {
  expect parse_rows(each("0,1,1,40,7", "0,1,1,40,5,7,0.5")) fails Unreadable {
    problem: :wrong_cell_count,
    ..,
  }
}

test "a depth has to be in whole centimeters" {
  depth = each("1.005", "-1", "", "deep", "99999999999999999999")
  expect parse_rows("0,{depth},1,1,1,1") fails Unreadable { problem: :bad_length("to_m"), .. }
}

// Blank rows

test "a blank row is skipped, however many cells it has" {
  expect parse(header + each(" ", ",,", ",,,,,,,,") + "\n0,1,1,1,1,1").size == 1
}

test "a message counts the blank rows above the header" {
  (rest, start) = each(
    (header + "0,2,2,x,,", `line 4: "hardness" must be`),
    (header.replace(",copper", "") + "0,2,2,1,", "line 3: there's no column called copper"),
    (header, "line 3: there are no samples below the header"),
    ("", "line 1: there's no column called from_m"),
  )
  expect message_for(",,,,,\n \n{rest}").starts_with(start)
}

test "a blank row anywhere in the samples or a log acts just as empty lines would" (
  blanks: List<(u8, Blank)>,
) {
  first = each(header.trim(), "from_m")
  last = each("4,8,4,1,,", "4,x,4,1,,", "3,8,4,1,,", "4,8")
  var with_blanks: List<Text> = [first, "0,4,4,1,,", last]
  var with_empty_lines = copy with_blanks
  for (position, blank) in blanks {
    at = position % (with_blanks.size + 1)
    with_blanks.insert(at, blank.text)
    with_empty_lines.insert(at, "\n".repeat(blank.text.count("\n")))
  }

  (file, plain) = (with_blanks.join("\n"), with_empty_lines.join("\n"))
  expect samples_outcome(file) == samples_outcome(plain)
  expect file_in_twelve(file) == file_in_twelve(plain)
}

// Rows that quotes may hide

test "a note may have a line break, or the commas of a row, but not both" {
  line_break = each("\n", "\r\n", "\r")
  start = noted_header + "0,2,2,10,,,\"a,b,c,d,e,f,g\"\n2,4,2,30,,,\"a,b,c{line_break}"
  expect parse(start + `d,e,f,g"`) == parse(header + "0,2,2,10,,\n2,4,2,30,,")
  expect parse(start + `d,e,f,g,h"`) fails Unreadable { line: 3, problem: :hidden_row }
}

test "a cell that may hide a row is reported ahead of its row's other mistakes, except broken CSV" {
  start = "hole,{noted_header}A,0,2,2,10,,,\n"
  cells = each("B,2,4,2,10,,", "A,2,4,2,x,,", "A,1,4,2,10,,", "A,2,4", ",,,,,,")
  text = "{start}{cells},\"\nA,4,6,2,90,,,\""
  expect parse(text) fails Unreadable { line: 3, problem: :hidden_row }
  expect parse(text + "x") fails Unreadable { problem: :broken_csv(:text_after_quote), .. }
}

test "a heading can't hide a row either" {
  headings = each(header.trim(), "from_m,to_m,a,b,c,d")
  text = "{headings},\"\n0,2,2,10,,,\"\n2,4,2,10,,,\n"
  expect parse(text) fails Unreadable { line: 1, problem: :hidden_row }
}

test "whatever her notes are, every row that she typed is read, or the file is refused" (
  notes: Notes,
  positions: [u8; 2],
) {
  ending = each("\n", "\r\n")
  var file = ""
  headings: Notes = [[:word, :word]]
  for at, pair in headings + notes {
    row: Text = if at == 0 { header.trim() } else { "{2 * at - 2},{2 * at},2,10,," }
    var cells = row.split(',').map(cell => copy cell)
    for column, note in pair {
      cells.insert(positions[column] % (cells.size + 1), note.text)
    }

    file.add(cells.join(",") + ending)
  }

  // The same file serves as samples and as a log. Only a stray quote may get it refused.
  has_stray_quote = notes.any(pair => pair.any(note => note is :ditto | :unclosed | :inches))
  fresh = Zoning.new(core_from(twelve), 200)
  is_log = each(false, true)
  rows_read = {
    if is_log {
      resume(file, fresh).zones().size
    } else {
      parse(file).count(one => one.recovered > 0)
    }
  } catch _ {
    expect has_stray_quote
    return
  }

  expect rows_read == notes.size
}
