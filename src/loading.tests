// Which samples and logs a review begins from, and what it says of the rest.
import ./desk { down }
import ./helpers { header, noted_header, steps, twelve, with_gap }
import ./model { Drilling, Model }

with main

const hidden_row = "a quoted cell runs over several lines, and may hide a row"

// The file is refused before the review with just this message, and no log is printed or saved.
fn check_refused(take file: List<u8>, message: Str) {
  run_as_written()
  Fs.files["core.csv"] = file
  Env.arguments = ["core.csv", "--out", "log.csv"]
  Stdin.after(1s, "qq")
  expect main() == 1
  expect Log.lines == ["rocklog: {message}"]
  expect Stdout.out.is_empty() and Fs.files.keys() == ["core.csv"]
}

fn csv_line(cells: [List<u8>]) -> List<u8> {
  concat([cells.map(cell => concat([`"`, cell.replace(`"`, `""`), `"`])).join(","), "\n"])
}

fn could_hide_row(cell: [u8], columns: Int) -> Bool {
  cell.any(byte => byte is '\n' | '\r') and cell.split(',').count() >= columns
}

// Each zone's depths and hardness, from the log on the screen.
fn zones_in(screen: Str) -> Text {
  screen.lines()
    .map(line => line.words().list())
    .filter(cells => cells.size == 9 and cells[0].to_int() is not none)
    .map(cells => "{cells[1]}–{cells[2]} ({cells[6]})")
    .join(", ")
}

// A column that the program doesn't need.
data Extra { position: u8, name: List<u8>, cell: List<u8> }

table Heading | text: Str   | names_hole: Bool {
  hole        | "hole"      | true
  hole_id     | " Hole_ID " | true
  holeid      | "HoleId"    | true
  bhid        | "BHID"      | true
  dhid        | "dhid"      | true
  other       | "hole_name" | false
}

// The ways to fill a cell. Those with the same number name the same hole, and 0 is no hole.
table Spelling | bytes: [u8] | hole: Int | shown: Str {
  empty        | ""          | 0         | ""
  spaces       | " \u{a0}"   | 0         | ""
  upper        | "DH 1"      | 1         | "DH 1"
  lower        | "  dh 1 "   | 1         | "dh 1"
  closed_up    | "DH1"       | 2         | "DH1"
  upper_umlaut | "Ä"         | 3         | "Ä"
  lower_umlaut | "ä"         | 4         | "ä"
  windows_a    | [0xc4]      | 5         | `\x{c4}`
  windows_o    | [0xd6]      | 6         | `\x{d6}`
}

type NamedRows = List<[Spelling; 2]> where 1 <= it.size <= 5

// Compares each row with all those above it.
fn first_clash(headings: [Heading], rows: NamedRows) -> Text? {
  for at, row in rows {
    for column, heading in headings {
      here = row[column]
      if not heading.names_hole or here.hole == 0 { continue }
      above = rows[..at].find_where(
        other => other[column].hole != 0 and other[column].hole != here.hole
      ) else continue
      return "line {at + 2}: this row is from hole {here.shown}, "
        + "but line {above + 2} is from hole {rows[above][column].shown}"
    }
  }

  none
}

type Depths = List<u16> where it.size <= 4

// Mistakes, and the order that they are reported in

test "a mistake in the file is reported with its line" {
  write_samples("0,5,6,1,1,1\n")
  expect main() == 1 and has_logged("line 2: recovered_m is more than was drilled")
}

test "broken CSV is reported like any other mistake, with any advice" {
  (row, message) = each(
    (`0,1,1,"4,,`, "a quote isn't closed"),
    (
      `0,1,1,4",,`,
      "an unquoted cell contains a quote (put the whole cell in quotes, and double any quote inside it)",
    ),
    (
      `0,1,1,"4"5,,`,
      "there's text after a cell's closing quote (a quote inside a quoted cell has to be doubled)",
    ),
    ("0,1,1,4\r,,", "a CR isn't followed by an LF (a line has to end in LF or CRLF)"),
  )
  check_refused(concat([header, row, "\n1,2,1,3,,\n"]), "line 2: {message}")
}

test "a log that can't be used is refused before the review, but after any mistake in the samples" {
  run_as_written()
  utf16: List<u8> = [0xff, 0xfe, 'f', 0]
  (log, message) = each(
    (some(concat(["from_m\n0\n"])), "line 1: there's no column called to_m"),
    (some(concat(["from_m,to_m\n"])), "there are no zones below the header"),
    (some(concat(["from_m,to_m\n0,6\n6,15\n"])), "line 3: no sample begins or ends at 15.00 m"),
    (some(utf16), "the file is UTF-16, so save it as CSV in UTF-8"),
    (none, `"log.csv": no such file or folder`),
  )
  if log is some(contents) { Fs.files["log.csv"] = contents }
  write_samples(twelve)
  Env.arguments = ["core.csv", "--resume", "log.csv", "--out", "new.csv"]
  Stdin.after(1s, "qq")
  expect main() == 1 and Log.lines == ["rocklog: --resume: {message}"]

  write_samples(twelve.replace("\n1,2,1,10", "\n1,2,1,x"))
  expect main() == 1 and Log.lines[1].starts_with("rocklog: line 3: ")
  expect Stdout.out.is_empty() and not Fs.files.has("new.csv")
}

test "a short hole is reported before a mistake in the log, and that before a taken --out" {
  write_samples(twelve)
  Fs.files["log.csv"] = concat(["from_m,to_m\n0,6\n6,15\n"])
  (minimum, message) = each(
    ("", "--resume: line 3: no sample begins or ends at 15.00 m"),
    ("--min-thickness 13", "the hole is 12.00 m long, which is less than --min-thickness"),
  )
  Env.arguments = "core.csv --resume log.csv --out log.csv {minimum}".words().map(word => copy word)
  expect main() == 1 and Log.lines == ["rocklog: {message}"]
}

// Encodings, other columns and blank rows

test "a UTF-16 file is refused for its encoding" {
  is_big_endian = each(true, false)
  text = "\u{feff}" + (header + twelve).replace("\n", each("\n", "\r\n"))
  var file = List<u8>()
  for char in text.chars {
    unit = u16(Int(char))
    if is_big_endian { file.put_be16(unit) } else { file.put_le16(unit) }
  }

  check_refused(file, "the file is UTF-16, so save it as CSV in UTF-8")
}

test "a byte order mark makes any file UTF-16, but only at its start" (rest: List<u8>) {
  mark: [u8; 2] = each([0xff, 0xfe], [0xfe, 0xff])
  note = concat([mark, rest])
  check_refused(note, "the file is UTF-16, so save it as CSV in UTF-8")
  file = concat([header.trim(), ",", csv_line([note]), "0,2,2,,,,", csv_line([note])])
  Log.lines.clear()
  if could_hide_row(note, 7) { return check_refused(file, "line 1: {hidden_row}") }
  Fs.files["core.csv"] = file
  expect read_hole(cli.read<Options>("rocklog")) succeeds
}

test "other columns may share a name, and needn't be UTF-8" {
  run_as_written()
  degree_sign: [u8; 1] = [0xb0]  // as Excel saves it on Windows
  Fs.files["core.csv"] = each(
    concat(["Unit,unit,", header, "MPa,%,0,2,2,10,,\nMPa,%,2,6,4,50,,\n"]),
    concat(["note,", header, "vein at 45", degree_sign, ",0,2,2,10,,\n,2,6,4,50,,\n"]),
  )
  Stdin.after(1s, "aq")
  expect main() == 0 and Stdout.out.contains(second_zone)
}

test "no other columns change what's read" (extras: List<Extra>) {
  run_as_written()
  var names = header.trim().split(',').map(name => copy name.bytes)
  var cells = "1,3,1.5,40,7,0.5".split(',').map(cell => copy cell.bytes)
  for extra in extras {
    at = Int(extra.position) % (names.size + 1)
    names.insert(at, concat(["x", extra.name]))
    cells.insert(at, extra.cell)
  }

  file = csv_line(names) + csv_line(cells)
  for (row, line) in [(names, 1), (cells, csv_line(names).split('\n').count())] {
    if row.any(cell => could_hide_row(cell, names.size)) {
      return check_refused(file, "line {line}: {hidden_row}")
    }
  }

  Fs.files["core.csv"] = file
  expect read_hole(cli.read<Options>("rocklog")).hole.samples == [
    sample.Sample {
      top: 100,
      bottom: 300,
      recovered: 150,
      hardness: 40.0,
      fractures: 7.0,
      copper: 0.5,
    },
  ]
}

test "blank rows above a header are skipped, in the samples and in a log" {
  blanks = each(",,,,,\n", " \n", ",,,,,\n \n")
  _ = review_with("{blanks}{header}0,2,2,1,,\n", "", ["q"])
  expect printed_zones() == ["1 0.00 2.00 2.00 2.00 100.0 1.0 - -"]

  Fs.files["log.csv"] = concat([blanks, "from_m,to_m\n0,6\n6,12\n"])
  expect review_with(header + twelve, "--resume log.csv", ["q"])[0]
    .contains("Resumed with 2 zones.")
}

// Rows that quotes may hide

test "ditto marks can't hide a sample" {
  file = each(
    noted_header + "0,2,2,10,,,granite\n2,4,2,10,,,\"\n4,6,2,90,,,\"\n6,8,2,10,,,shale\n",
    noted_header + "0,2,2,10,,,granite\n2,4,2,10,,,\"\n4,6,2,90,,,shale\n6,8,2,10,,,\"\n",
    "note,{header}granite,0,2,2,10,,\n\",2,4,2,10,,\n\",4,6,2,90,,\nshale,6,8,2,10,,\n",
  )
  check_refused(file.into_bytes(), "line 3: {hidden_row}")
}

test "ditto marks can't hide a resumed boundary" {
  run_as_written()
  write_samples(twelve)
  Fs.files["log.csv"] = concat(["from_m,to_m,note\n0,4,oxide\n4,8,\"\n8,12,\"\n"])
  Env.arguments = ["core.csv", "--resume", "log.csv"]
  Stdin.after(1s, "qq")
  expect main() == 1 and Log.lines == ["rocklog: --resume: line 3: {hidden_row}"]
}

test "a row that's short of cells can still pass for part of a note" {
  _ = review_with(noted_header + "0,2,2,10,,,\"\n2,4,2,90\"\n4,6,2,10,,,shale\n", "", ["q"])
  expect printed_zones() == ["1 0.00 6.00 6.00 4.00 66.6 10.0 - -"]
}

// The hole's name

test "two holes aren't joined into one" {
  check_refused(
    concat([
      "hole_id,",
      header,
      "A,0,3,3,10,,\nA,3,6,3,10,,\nB,100,103,3,50,,\nB,103,106,3,50,,\n",
    ]),
    "line 4: this row is from hole B, but line 2 is from hole A",
  )
}

test "two holes whose depths overlap are refused for their names" {
  check_refused(
    concat(["BHID,", header, ",0,3,3,10,,\nA,3,6,3,10,,\nB,0,3,3,50,,\n"]),
    "line 4: this row is from hole B, but line 3 is from hole A",
  )
}

test "one hole's name may be left blank, or differ in its case and the spaces around it" {
  run_as_written()
  rows = "DH1,A,0,3,3,10,,\n,A,3,6,3,10,,\n dh1 ,B,6,9,3,50,,\nDH1,B,9,12,3,50,,\n"
  Fs.files["core.csv"] = concat(["Hole,tray,", header, rows])
  Stdin.after(1s, "aq")
  expect main() == 0
  expect printed_zones()
    == ["1 0.00 6.00 6.00 6.00 100.0 10.0 - -", "2 6.00 12.00 6.00 6.00 100.0 50.0 - -"]
}

test "a file is refused for its hole names just when a column has two of them" (
  headings: [Heading; 2],
  rows: NamedRows,
) {
  run_as_written()
  var file = concat(["{headings[0].text},{header.trim()},{headings[1].text}\n"])
  for at, row in rows {
    file += concat([row[0].bytes, ",{2 * at},{2 * at + 2},2,10,,,", row[1].bytes, "\n"])
  }

  if first_clash(headings, rows) is some(message) { return check_refused(file, message) }
  Fs.files["core.csv"] = file
  expect read_hole(cli.read<Options>("rocklog")).hole.samples.size == rows.size
}

// Resuming

test "a resumed log has nothing to undo, and is saved again as it was, but not over itself" {
  _ = review_with(header + steps, "--out first.csv", ["aaq"])
  first = copy Fs.files["first.csv"]
  screens = review_with(header + steps, "--resume first.csv --out second.csv", ["u", "q"])
  expect screens[0].contains("Finished log") and screens[0].contains("\nResumed with 3 zones.\n")
  expect screens[1].contains("There's nothing to undo.") and Fs.files["second.csv"] == first

  Env.arguments = ["core.csv", "--resume", "first.csv", "--out", "first.csv"]
  expect main() == 1 and has_logged("already exists") and Fs.files["first.csv"] == first
}

test "any log is saved again byte for byte, if she makes no change or undoes them all" (
  drilling: Drilling,
  min_thickness: model.Length,
  keys: Keys,
  placed: Depths,
  later_keys: Keys,
) {
  hole = Model.new(drilling)
  (top, bottom) = hole.zones([])[0]
  minimum = "-m {meters(min(min_thickness, bottom - top))}"
  made = keys.map(key => key.bytes).join("")
    + placed.map(depth => "g{meters(top + Int(depth) % (bottom - top))}\ra").join("")
  undone = later_keys.map(key => key.bytes).join("") + "u".repeat(later_keys.size)
  _ = review_with(hole.file, "{minimum} --out first.csv", ["{made}qq"])
  _ = review_with(hole.file, "{minimum} --resume first.csv --out second.csv", ["{undone}qq"])
  expect Fs.files["second.csv"] == Fs.files["first.csv"]
}

test "resumed boundaries get today's averages and proposals, and can be moved and taken out" {
  _ = review_with(header + steps, "--out first.csv", ["aaq"])
  screens = review_with(header + twelve, "--resume first.csv", [
    "l",
    "g4\rm{down}{down}anxl",
    "uul",
    "u",
    "q",
  ])
  expect screens[0].contains("Boundary at 6.00 m? Strength 33.3%")
  three = "0.00–4.00 (10.0), 4.00–8.00 (30.0), 8.00–12.00 (50.0)"
  expect screens[1..].map(screen => zones_in(screen))
    == [three, "0.00–6.00 (10.0), 6.00–12.00 (50.0)", three, three]
}

test "in a deepened hole the last zone grows, and is searched again" {
  degree_sign: [u8; 1] = [0xb0]
  Fs.files["log.csv"] = each(
    concat(["from_m,to_m\n0,4\n4,8\n"]),
    concat(["from_m,to_m\n2,4\n4,8\n"]),
    concat(["note,TO_M,From_M\noxide,4.0,0\n\n\"hard, grey\",8,4.00\n"]),
    concat(["from_m,to_m,note\n0,4,vein at 45", degree_sign, "\n4,8,\n"]),
  )
  screens = review_with(header + steps, "--resume log.csv", ["l", "q"])
  expect screens[0].contains("Resumed with 2 zones.")
  expect screens[0].contains("Boundary at 8.00 m? Strength 25.0%")
  expect zones_in(screens[1]) == "0.00–4.00 (10.0), 4.00–12.00 (40.0)"
}

test "a depth that was refused is proposed again after resuming" {
  _ = review_with(header + twelve, "--out refused.csv", ["rq"])
  opening = review_with(header + twelve, "--resume refused.csv", ["qq"])[0]
  expect opening.contains("Resumed with 1 zone.")
  expect opening.contains("Boundary at 6.00 m? Strength 100.0%")
}

test "a gap between rows can be a resumed zone" {
  Fs.files["log.csv"] = concat(["from_m,to_m\n100,104\n104,108\n108,112\n"])
  _ = review_with(header + with_gap, "--resume log.csv", ["q"])
  expect printed_zones().size == 3 and printed_zones()[1] == "2 104.00 108.00 4.00 0.00 0.0 - - -"
}

test "a log that was made with a smaller minimum needs that minimum again" {
  _ = review_with(header + twelve, "-m 1 --out log.csv", ["g1\raqq"])
  Env.arguments = ["core.csv", "--resume", "log.csv"]
  expect main() == 1 and has_logged("rocklog: --resume: line 2: this zone would be 1.00 m thick")
  expect review_with(header + twelve, "-m 1 --resume log.csv", ["qq"])[0]
    .contains("Resumed with 2 zones.")
}

test "another hole's log is resumed if its depths fit" {
  rows = twelve.lines().map(row => "A,{row}\n")
  Fs.files["log.csv"] = concat(["hole_id,from_m,to_m\nB,0,4\nB,4,12\n"])
  opening = review_with("hole_id,{header}{rows.join("")}", "--resume log.csv", ["qq"])[0]
  expect opening.contains("Resumed with 2 zones.")
  expect opening.contains("Boundary at 6.00 m? Strength 50.0%")
}
