// These tests run the real main on a fake terminal and disk.
import file_details
import sockets { FakeSignals }
import system { FakeDisk, FakeEnv, FakeLog, FakeStdin, FakeStdout }
import tasks
import unix { FakeTerminal }
import extra/tui
import ./desk { Desk, ctrl_c, down, escape, up }
import ./helpers {
  hardness_rows, header, noted_header, plain_lines, steps, thirty_layers, twelve, with_gap,
}
import ./model { Drilling, Model }

fn disk_with_core() -> FakeDisk {
  var disk = FakeDisk.new()
  disk.files["core.csv"] = concat([header, hardness_rows([10, 10, 50, 50, 50, 50])])
  disk
}

with Env = FakeEnv { vars: Map(), arguments: ["core.csv"] },
  Fs, Disk, FileInfo, FileControl = disk_with_core(),
  Log = FakeLog.new(),
  Signals = FakeSignals.new(),
  Stdin = FakeStdin { input: [], stays_open: true },
  Stdout, Console = FakeStdout.new(),
  Terminal = FakeTerminal.new()

const second_zone =
  "   2    2.00  6.00      4.00         4.00  100.0      50.0          -       -\n"

fn write_samples(rows: Str) { Fs.files["core.csv"] = concat([header, rows]) }

fn has_logged(text: Str) -> Bool { Log.lines.any(line => line.contains(text)) }

test "finishing puts the terminal back and prints the log" {
  run_as_written()  // If a key were lost, the program would rightly keep running.
  Stdin.after(1s, "aq")
  expect main() == 0 and Terminal.mode is :normal
  expect Stdout.out.contains(second_zone)
}

test "finishing early keeps what she accepted, and leaves out the boundary that's still offered" {
  run_as_written()
  write_samples(hardness_rows([10, 10, 49, 49, 51, 51]))
  Env.arguments = ["core.csv", "--out", "log.csv"]
  Stdin.after(1s, each("aqq", "alq"))
  expect main() == 0 and Stdout.out.contains(second_zone)
  expect Fs.files["log.csv"].ends_with("2,2.00,6.00,4.00,4.00,100.0,50.000000,,,4.00,0.00,0.00\r\n")
}

test "the minimum thickness is 2 m unless she chooses another" {
  run_as_written()
  rows = "0,1.99,1.99,10,,\n1.99,2,0.01,50,,\n2,2.01,0.01,50,,\n2.01,6,3.99,50,,\n"
  write_samples(rows)
  Stdin.after(2s, up)
  Stdin.after(4s, "qq")
  (code, (first, after_up)) = tasks.all(() => main(), () => (screen_in(1s), screen_in(2s)))
  expect first.contains("Boundary at 2.00 m?") and after_up.contains("Boundary at 2.00 m?")
  expect after_up.contains("That would make a zone thinner than 2.00 m.") and code == 0
}

test "the minimum thickness can be chosen" {
  run_as_written()
  Env.arguments = ["core.csv", "--min-thickness", "2.5"]
  Stdin.after(1s, "aq")
  expect main() == 0 and Stdout.out.contains("   2    3.00  6.00")
}

test "a minimum has to be in whole centimeters, and above zero" {
  Env.arguments = ["core.csv", "--min-thickness", each("0", "-1", "0.015", "thick")]
  expect main() == 2
}

test "a hole that can't hold one zone is refused" {
  Env.arguments = ["core.csv", "-m", "6.01"]
  expect main() == 1 and has_logged("the hole is 6.00 m long")
}

test "Ctrl-C isn't a success, but prints the log" {
  run_as_written()
  Stdin.after(1s, "a{ctrl_c}")
  expect main() == 130 and Stdout.out.contains(second_zone)
}

test "SIGTERM puts the terminal back and prints the log" {
  run_as_written()
  Stdin.after(1s, "a")
  Signals.after(2s, :term)
  _ = main()
  expect Terminal.mode is :normal and Signals.exit_signal == :term
  expect Stdout.out.contains(second_zone)
}

test "a mistake in the file is reported with its line" {
  write_samples("0,5,6,1,1,1\n")
  expect main() == 1 and has_logged("line 2: recovered_m is more than was drilled")
}

// The file is refused before the review with just this message, and no log is printed or saved.
fn check_refused(take file: List<u8>, message: Str) {
  run_as_written()
  Fs.files["core.csv"] = file
  Env.arguments = ["core.csv", "--out", "log.csv"]
  Stdin.after(1s, "qq")
  expect main() == 1
  expect Log.lines == ["rocklog: {message}"]
  expect Stdout.out.is_empty() and Fs.files.keys() == ["core.csv"]
}

// The rows of the printed log, without its headings or the whole hole's row.
fn printed_zones() -> List<Text> {
  lines = plain_lines(Stdout.out.utf8_lossy())
  headings = lines.find_last_where(line => line.ends_with("Copper")) else panic("there's no log")
  copy lines[headings + 1..lines.size - printed_below_table().size - 1]
}

fn printed_below_table() -> List<Text> {
  lines = Stdout.out.utf8_lossy().lines().map(line => copy line)
  hole = lines.find_last_where(line => line.starts_with("Hole ")) else panic("there's no log")
  copy lines[hole + 1..]
}

test "two holes aren't joined into one" {
  check_refused(
    concat([
      "hole_id,",
      header,
      "A,0,3,3,10,,\nA,3,6,3,10,,\nB,100,103,3,50,,\nB,103,106,3,50,,\n",
    ]),
    "line 4: this row is from hole B, but line 2 is from hole A",
  )
}

test "two holes whose depths overlap are refused for their names" {
  check_refused(
    concat(["BHID,", header, ",0,3,3,10,,\nA,3,6,3,10,,\nB,0,3,3,50,,\n"]),
    "line 4: this row is from hole B, but line 3 is from hole A",
  )
}

test "one hole's name may be left blank, or differ in its case and the spaces around it" {
  run_as_written()
  rows = "DH1,A,0,3,3,10,,\n,A,3,6,3,10,,\n dh1 ,B,6,9,3,50,,\nDH1,B,9,12,3,50,,\n"
  Fs.files["core.csv"] = concat(["Hole,tray,", header, rows])
  Stdin.after(1s, "aq")
  expect main() == 0
  expect printed_zones()
    == ["1 0.00 6.00 6.00 6.00 100.0 10.0 - -", "2 6.00 12.00 6.00 6.00 100.0 50.0 - -"]
}

test "other columns may share a name, and needn't be UTF-8" {
  run_as_written()
  degree_sign: [u8; 1] = [0xb0]  // as Excel saves it on Windows
  Fs.files["core.csv"] = each(
    concat(["Unit,unit,", header, "MPa,%,0,2,2,10,,\nMPa,%,2,6,4,50,,\n"]),
    concat(["note,", header, "vein at 45", degree_sign, ",0,2,2,10,,\n,2,6,4,50,,\n"]),
  )
  Stdin.after(1s, "aq")
  expect main() == 0 and Stdout.out.contains(second_zone)
}

// A column that the program doesn't need.
data Extra { position: u8, name: List<u8>, cell: List<u8> }

fn csv_line(cells: [List<u8>]) -> List<u8> {
  concat([cells.map(cell => concat([`"`, cell.replace(`"`, `""`), `"`])).join(","), "\n"])
}

fn could_hide_row(cell: [u8], columns: Int) -> Bool {
  cell.any(byte => byte is '\n' | '\r') and cell.split(',').count() >= columns
}

test "no other columns change what's read" (extras: List<Extra>) {
  run_as_written()
  var names = header.trim().split(',').map(name => copy name.bytes)
  var cells = "1,3,1.5,40,7,0.5".split(',').map(cell => copy cell.bytes)
  for extra in extras {
    at = Int(extra.position) % (names.size + 1)
    names.insert(at, concat(["x", extra.name]))
    cells.insert(at, extra.cell)
  }

  file = csv_line(names) + csv_line(cells)
  for (row, line) in [(names, 1), (cells, csv_line(names).split('\n').count())] {
    if row.any(cell => could_hide_row(cell, names.size)) {
      return check_refused(file, "line {line}: {hidden_row}")
    }
  }

  Fs.files["core.csv"] = file
  expect read_hole(cli.read<Options>("rocklog")).hole.samples == [
    sample.Sample {
      top: 100,
      bottom: 300,
      recovered: 150,
      hardness: 40.0,
      fractures: 7.0,
      copper: 0.5,
    },
  ]
}

table Heading | text: Str   | names_hole: Bool {
  hole        | "hole"      | true
  hole_id     | " Hole_ID " | true
  holeid      | "HoleId"    | true
  bhid        | "BHID"      | true
  dhid        | "dhid"      | true
  other       | "hole_name" | false
}

// The ways to fill a cell. Those with the same number name the same hole, and 0 is no hole.
table Spelling | bytes: [u8] | hole: Int | shown: Str {
  empty        | ""          | 0         | ""
  spaces       | " \u{a0}"   | 0         | ""
  upper        | "DH 1"      | 1         | "DH 1"
  lower        | "  dh 1 "   | 1         | "dh 1"
  closed_up    | "DH1"       | 2         | "DH1"
  upper_umlaut | "Ä"         | 3         | "Ä"
  lower_umlaut | "ä"         | 4         | "ä"
  windows_a    | [0xc4]      | 5         | `\x{c4}`
  windows_o    | [0xd6]      | 6         | `\x{d6}`
}

type NamedRows = List<[Spelling; 2]> where 1 <= it.size <= 5

// Compares each row with all those above it.
fn first_clash(headings: [Heading], rows: NamedRows) -> Text? {
  for at, row in rows {
    for column, heading in headings {
      here = row[column]
      if not heading.names_hole or here.hole == 0 { continue }
      above = rows[..at].find_where(
        other => other[column].hole != 0 and other[column].hole != here.hole
      ) else continue
      return "line {at + 2}: this row is from hole {here.shown}, "
        + "but line {above + 2} is from hole {rows[above][column].shown}"
    }
  }

  none
}

test "a file is refused for its hole names just when a column has two of them" (
  headings: [Heading; 2],
  rows: NamedRows,
) {
  run_as_written()
  var file = concat(["{headings[0].text},{header.trim()},{headings[1].text}\n"])
  for at, row in rows {
    file += concat([row[0].bytes, ",{2 * at},{2 * at + 2},2,10,,,", row[1].bytes, "\n"])
  }

  if first_clash(headings, rows) is some(message) { return check_refused(file, message) }
  Fs.files["core.csv"] = file
  expect read_hole(cli.read<Options>("rocklog")).hole.samples.size == rows.size
}

test "a UTF-16 file is refused for its encoding" {
  is_big_endian = each(true, false)
  text = "\u{feff}" + (header + twelve).replace("\n", each("\n", "\r\n"))
  var file = List<u8>()
  for char in text.chars {
    unit = u16(Int(char))
    if is_big_endian { file.put_be16(unit) } else { file.put_le16(unit) }
  }

  check_refused(file, "the file is UTF-16, so save it as CSV in UTF-8")
}

test "a byte order mark makes any file UTF-16, but only at its start" (rest: List<u8>) {
  mark: [u8; 2] = each([0xff, 0xfe], [0xfe, 0xff])
  note = concat([mark, rest])
  check_refused(note, "the file is UTF-16, so save it as CSV in UTF-8")
  file = concat([header.trim(), ",", csv_line([note]), "0,2,2,,,,", csv_line([note])])
  Log.lines.clear()
  if could_hide_row(note, 7) { return check_refused(file, "line 1: {hidden_row}") }
  Fs.files["core.csv"] = file
  expect read_hole(cli.read<Options>("rocklog")) succeeds
}

test "broken CSV is reported like any other mistake, with any advice" {
  (row, message) = each(
    (`0,1,1,"4,,`, "a quote isn't closed"),
    (
      `0,1,1,4",,`,
      "an unquoted cell contains a quote (put the whole cell in quotes, and double any quote inside it)",
    ),
    (
      `0,1,1,"4"5,,`,
      "there's text after a cell's closing quote (a quote inside a quoted cell has to be doubled)",
    ),
    ("0,1,1,4\r,,", "a CR isn't followed by an LF (a line has to end in LF or CRLF)"),
  )
  check_refused(concat([header, row, "\n1,2,1,3,,\n"]), "line 2: {message}")
}

test "it says so if there's no terminal" {
  Terminal.attached = false
  expect main() == 1 and has_logged("can't use the terminal")
}

test "--out saves a finished log, but not one that was interrupted" {
  run_as_written()
  Env.arguments = ["core.csv", "--out", "log.csv"]
  Stdin.after(1s, "a{ctrl_c}")
  expect main() == 130 and not Fs.files.has("log.csv")
  Stdin.after(1s, "aq")
  expect main() == 0
    and Fs.files["log.csv"].ends_with("2,2.00,6.00,4.00,4.00,100.0,50.000000,,,4.00,0.00,0.00\r\n")
}

test "an --out that's taken is refused before the review" {
  Env.arguments = ["core.csv", "--out", "core.csv"]
  expect main() == 1 and has_logged("already exists") and Stdout.out.is_empty()
}

test "an --out in a folder that doesn't exist is refused before the review" {
  run_as_written()
  Env.arguments = ["core.csv", "--out", "logs/log.csv"]
  Stdin.after(1s, "aq")
  expect main() == 1 and has_logged("no such file or folder") and Stdout.out.is_empty()
}

test "a review only begins if its log can be saved, and finding that out leaves no file" {
  run_as_written()
  io.make_folders("logs")
  io.make_folders("locked")
  file_details.chmod("locked", 0o555)
  folder = each("", "logs/", "missing/", "logs/missing/", "locked/", "core.csv/")
  name = each("log.csv", "log/", ".")
  Env.arguments = ["core.csv", "--out", "{folder}{name}"]
  Stdin.after(1s, ctrl_c)
  can_save = (folder == "" or folder == "logs/") and name == "log.csv"
  expect main() == if can_save { 130 } else { 1 }
  expect Stdout.out.is_empty() != can_save and Fs.files.keys() == ["core.csv"]
}

test "a log that can't be saved is still printed" {
  run_as_written()
  Env.arguments = ["core.csv", "--out", "log.csv"]
  Fs.free_bytes = 0
  Stdin.after(1s, "aq")
  expect main() == 1 and has_logged("can't save the log") and Stdout.out.contains(second_zone)
}

table Key    | bytes: Str {
  accept     | "a"
  refuse     | "r"
  undo       | "u"
  up_arrow   | up
  down_arrow | down
  zoom       | "z"
  log        | "l"
}

type Keys = List<Key> where it.size <= 16

fn centimeters(depth: Str) -> Int {
  depth.replace(".", "").to_int() else panic("it's not a depth")
}

fn depth_offered(screen: Str) -> Int? {
  line = try screen.lines().first_where(text => text.contains("Boundary at"))
  centimeters(line.words().list()[3])
}

// The chart's lines are what the model says, and its sides meet at the boundary.
fn check_chart(screen: Str, hole: Model, boundary: Int) {
  var sides = List<(Int, Int)>()
  for line in screen.lines()[1..] {
    (top, some(rest)) = line.trim_prefix("Average ").cut_text("–") else continue
    (bottom, numbers) = rest.cut(' ')
    expect numbers == hole.chart_row(centimeters(top), centimeters(bottom))
    if line.starts_with("Average") { sides.push((centimeters(top), centimeters(bottom))) }
  }

  expect sides.size == 2 and sides[0].1 == boundary and sides[1].0 == boundary
}

test "the printed, saved and on-screen logs have the zones that she saw and accepted" (
  drilling: Drilling,
  keys: Keys,
) {
  run_as_written()
  hole = Model.new(drilling)
  Fs.files["core.csv"] = copy hole.file.bytes
  Env.arguments = ["core.csv", "-m", "0.01", "--out", "log.csv"]

  // She only knows the depths that the screen shows her. A refusal is kept as none.
  var desk = Desk.open(read_hole(cli.read<Options>("rocklog")), (80, 40))
  var decisions = List<Int?>()
  desk.press("")
  for key in keys {
    if depth_offered(desk.screen) is some(depth) {
      check_chart(desk.screen, hole, depth)
      if key is :accept { decisions.push(depth) }
      if key is :refuse { decisions.push(none) }
    }

    if key is :undo { _ = decisions.pop() }
    desk.press(key.bytes)
  }

  var shown = List<Text>(), saved = List<Text>(), below = List<Text>()
  for at, (top, bottom) in hole.zones(decisions.filter_map(depth => depth)) {
    shown.push("{at + 1} {hole.shown_row(top, bottom)}")
    saved.push("{at + 1},{hole.saved_row(top, bottom)}")
    below += hole.lines_below("Zone {at + 1}", top, bottom)
  }

  if depth_offered(desk.screen) is not none { desk.press("q") }
  headings = "Zone From m To m Length m Recovered m % Hardness Fractures Copper"
  expect desk.screen.contains("{headings}\n{shown.join("\n")}\n\n")

  // The real program gets the same keys, all at once.
  Stdin.after(1s, keys.map(key => key.bytes).join("") + "qq")
  expect main() == 0
  whole = hole.zones([])[0]
  printed = plain_lines(Stdout.out.utf8_lossy()).join("\n")
  shown.push("Hole {hole.shown_row(whole.0, whole.1)}")
  below += hole.lines_below("Hole", whole.0, whole.1)
  expect printed.ends_with("{headings}\n{(shown + below).join("\n")}")
  expect Fs.files["log.csv"].utf8_lossy().lines()[1..].join("\n") == saved.join("\n")
}

test "any allowed window has separate headings, the question and whole readings on each side" (
  drilling: Drilling,
  extra_columns: u8,
  extra_rows: u8,
) {
  run_as_written()
  hole = Model.new(drilling)
  Fs.files["core.csv"] = copy hole.file.bytes
  Env.arguments = ["core.csv", "-m", "0.01"]
  window = (60 + each(0, 1, 2, 3, Int(extra_columns)), 16 + each(0, Int(extra_rows)))
  var desk = Desk.open(read_hole(cli.read<Options>("rocklog")), window)
  desk.press("")
  if not desk.state.review.queue.is_empty() {
    expect desk.screen.lines().has("Depth m Recov. Hardness Fractures Copper")
    check_chart(desk.screen, hole, depth_offered(desk.screen) else panic("there's no question"))
    expect desk.screen.lines().count(line => line.contains("–") and line[0].is_digit()) >= 2
  }

  // Nothing in the log is cut, and no heading runs into the next.
  desk.press("l")
  log = desk.screen.lines()
  headings = log.first_where(line => line.contains("%")) else panic("there are no headings")
  whole = "Zone From m To m Length m Recovered m % Hardness Fractures Copper"
  for word in headings.words() { expect whole.words().has(word) }
  expect not log[1..].any(line => line.contains("…"))
}

test "a file that appears at --out during the review isn't replaced" {
  run_as_written()
  Env.arguments = ["core.csv", "--out", "log.csv"]
  Stdin.after(2s, "aq")
  (code, _) = tasks.all(
    () => main(),
    () => {
      _ = tasks.sleep(1s)
      io.save("log.csv", "another log")
    },
  )
  expect code == 1 and Fs.files["log.csv"] == "another log" and Stdout.out.contains(second_zone)
}

// What the terminal shows once this much more time has passed.
fn frame_in(time: Duration) -> tui.Frame {
  _ = tasks.sleep(time)
  var pane = tui.Pane.new(Terminal.columns, Terminal.rows, 0)
  _ = pane.push(Stdout.out)
  pane.frame(0)
}

fn screen_in(time: Duration) -> Text { plain_lines(frame_in(time).text()).join("\n").trim() }

fn resize_after(time: Duration, columns: Int, rows: Int) {
  Terminal.after(time, columns, rows)
  Signals.after(time, :winch)
}

test "a small window asks to be enlarged, and only Ctrl-C works there" {
  run_as_written()
  write_samples(twelve)
  (Terminal.columns, Terminal.rows) = each((80, 9), (80, 15), (59, 24))
  Stdin.after(1s, "ar{down}lqq")
  Stdin.after(3s, ctrl_c)
  expect tasks.all(() => main(), () => screen_in(2s)) == (130, "Enlarge the window to 60 by 16")
  expect printed_zones() == ["1 0.00 12.00 12.00 12.00 100.0 30.0 - -"]
}

test "Ctrl-Z doesn't leave the screen from a small window, the question or a move" {
  run_as_written()
  (rows, keys) = each((9, ""), (24, "g"), (24, "ag2\rm"))
  Terminal.rows = rows
  Stdin.after(500ms, keys)
  Stdin.after(2s, "\x1a")
  Stdin.after(4s, ctrl_c)
  _ = tasks.all(
    () => main(),
    () => {
      _ = tasks.sleep(1s)
      written = Stdout.out.size
      _ = tasks.sleep(2s)
      expect Stdout.out.size == written
    },
  )
}

test "SIGTERM works in a small window too" {
  run_as_written()
  Stdin.after(1s, "a")
  resize_after(2s, 80, 9)
  Signals.after(3s, :term)
  _ = main()
  expect Terminal.mode is :normal and Signals.exit_signal == :term
  expect Stdout.out.contains(second_zone)
}

test "a shift is still there once the window is large enough again" {
  run_as_written()
  write_samples(twelve)
  Stdin.after(1s, down)
  resize_after(2s, 80, 9)
  Stdin.after(3s, "a")
  resize_after(4s, 60, 16)
  Stdin.after(6s, "aqq")
  (code, screen) = tasks.all(() => main(), () => screen_in(5s))
  expect screen.contains("1 zone ") and screen.contains("Boundary at 7.00 m?")
  expect screen.contains("\nDepth m Recov. Hardness Fractures Copper\n")
  expect screen.contains("\n6.00–7.00 100.0% 50.0") and screen.contains("\n7.00–8.00 100.0% 50.0")
  expect code == 0
  expect printed_zones()
    == ["1 0.00 7.00 7.00 7.00 100.0 15.7 - -", "2 7.00 12.00 5.00 5.00 100.0 50.0 - -"]
}

test "a key that arrives between a resize and its signal decides nothing" {
  run_as_written()
  (before, after) = each((24, 9), (9, 24))
  Terminal.rows = before
  Terminal.after(1s, 80, after)
  Stdin.after(2s, "a")
  Signals.after(3s, :winch)
  Stdin.after(4s, ctrl_c)
  expect main() == 130 and printed_zones().size == 1
}

test "the log comes back from a small window with the same zone highlighted" {
  run_as_written()
  write_samples(thirty_layers)
  Env.arguments = ["core.csv", "-m", "1"]
  Stdin.after(1s, "a".repeat(29) + down.repeat(20) + up.repeat(3))
  resize_after(3s, 80, 9)
  resize_after(4s, 80, 24)
  Stdin.after(6s, "q")
  (code, (before, after)) = tasks.all(() => main(), () => (frame_in(2s), frame_in(3s)))
  expect code == 0 and after.text() == before.text()
  expect ui.highlighted_text(after) == ui.highlighted_text(before)
  expect ui.highlighted_text(after).contains("17.00 18.00")
}

test "Ctrl-C prints a boundary that's being carried where it was, and works in the question too" {
  run_as_written()
  write_samples(steps)
  Stdin.after(1s, "aag0{each("\rnm{down}{down}{down}", "")}{ctrl_c}")
  expect main() == 130
  expect printed_zones() == [
    "1 0.00 4.00 4.00 4.00 100.0 10.0 - -",
    "2 4.00 8.00 4.00 4.00 100.0 50.0 - -",
    "3 8.00 12.00 4.00 4.00 100.0 30.0 - -",
  ]
}

test "the cursor comes back from a small window, and a narrow log leaves out its lengths" {
  run_as_written()
  write_samples(twelve)
  (Terminal.columns, Terminal.rows) = (60, 16)
  Stdin.after(1s, "g7\r")
  resize_after(2s, 80, 9)
  Stdin.after(3s, "ag{escape}")
  resize_after(4s, 60, 16)
  Stdin.after(6s, "al")
  resize_after(8s, 80, 24)
  Stdin.after(10s, "q")
  (code, (back, narrow, wide)) =
    tasks.all(() => main(), () => (screen_in(5s), screen_in(2s), screen_in(2s)))
  expect back.contains("1 zone ") and back.contains("Place a boundary at 7.00 m?")
  expect narrow.contains(
    "\nZone From m To m % Hardness Fractures Copper\n"
      + "1 0.00 7.00 100.0 15.7 - -\n2 7.00 12.00 100.0 50.0 - -\n"
  )
  expect wide.contains("\nZone From m To m Length m Recovered m % Hardness Fractures Copper\n")
  whole_row = "2 7.00 12.00 5.00 5.00 100.0 50.0 - -"
  expect wide.contains("\n{whole_row}\n") and code == 0 and printed_zones()[1] == whole_row
}

test "Esc isn't lost when the next key arrives with it" {
  run_as_written()
  Stdin.after(1s, "g3\r{escape}aq")
  expect main() == 0 and Stdout.out.contains(second_zone)
}

// Runs a whole review, which the last of the keys must finish. Returns the screen that it opened
// on, and the one after each of the other groups of keys.
fn review_with(samples: Str, options: Str, keys: [Str]) -> List<Text> {
  run_as_written()
  Fs.files["core.csv"] = copy samples.bytes
  Env.arguments = "core.csv {options}".words().map(word => copy word)
  for at, group in keys { Stdin.after(2s * (at + 1), group) }
  (code, screens) = tasks.all(
    () => main(),
    () => List.filled_by(keys.size, at => screen_in(if at == 0 { 1s } else { 2s })),
  )
  expect code == 0
  screens
}

// Each zone's depths and hardness, from the log on the screen.
fn zones_in(screen: Str) -> Text {
  screen.lines()
    .map(line => line.words().list())
    .filter(cells => cells.size == 9 and cells[0].to_int() is not none)
    .map(cells => "{cells[1]}–{cells[2]} ({cells[6]})")
    .join(", ")
}

test "a resumed log has nothing to undo, and is saved again as it was, but not over itself" {
  _ = review_with(header + steps, "--out first.csv", ["aaq"])
  first = copy Fs.files["first.csv"]
  screens = review_with(header + steps, "--resume first.csv --out second.csv", ["u", "q"])
  expect screens[0].contains("Finished log") and screens[0].contains("\nResumed with 3 zones.\n")
  expect screens[1].contains("There's nothing to undo.") and Fs.files["second.csv"] == first

  Env.arguments = ["core.csv", "--resume", "first.csv", "--out", "first.csv"]
  expect main() == 1 and has_logged("already exists") and Fs.files["first.csv"] == first
}

test "resumed boundaries get today's averages and proposals, and can be moved and taken out" {
  _ = review_with(header + steps, "--out first.csv", ["aaq"])
  screens = review_with(header + twelve, "--resume first.csv", [
    "l",
    "g4\rm{down}{down}anxl",
    "uul",
    "u",
    "q",
  ])
  expect screens[0].contains("Boundary at 6.00 m? Strength 33.3%")
  three = "0.00–4.00 (10.0), 4.00–8.00 (30.0), 8.00–12.00 (50.0)"
  expect screens[1..].map(screen => zones_in(screen))
    == [three, "0.00–6.00 (10.0), 6.00–12.00 (50.0)", three, three]
}

test "in a deepened hole the last zone grows, and is searched again" {
  degree_sign: [u8; 1] = [0xb0]
  Fs.files["log.csv"] = each(
    concat(["from_m,to_m\n0,4\n4,8\n"]),
    concat(["from_m,to_m\n2,4\n4,8\n"]),
    concat(["note,TO_M,From_M\noxide,4.0,0\n\n\"hard, grey\",8,4.00\n"]),
    concat(["from_m,to_m,note\n0,4,vein at 45", degree_sign, "\n4,8,\n"]),
  )
  screens = review_with(header + steps, "--resume log.csv", ["l", "q"])
  expect screens[0].contains("Resumed with 2 zones.")
  expect screens[0].contains("Boundary at 8.00 m? Strength 25.0%")
  expect zones_in(screens[1]) == "0.00–4.00 (10.0), 4.00–12.00 (40.0)"
}

test "a depth that was refused is proposed again after resuming" {
  _ = review_with(header + twelve, "--out refused.csv", ["rq"])
  opening = review_with(header + twelve, "--resume refused.csv", ["qq"])[0]
  expect opening.contains("Resumed with 1 zone.")
  expect opening.contains("Boundary at 6.00 m? Strength 100.0%")
}

test "a gap between rows can be a resumed zone" {
  Fs.files["log.csv"] = concat(["from_m,to_m\n100,104\n104,108\n108,112\n"])
  _ = review_with(header + with_gap, "--resume log.csv", ["q"])
  expect printed_zones().size == 3 and printed_zones()[1] == "2 104.00 108.00 4.00 0.00 0.0 - - -"
}

test "a log that can't be used is refused before the review, but after any mistake in the samples" {
  run_as_written()
  utf16: List<u8> = [0xff, 0xfe, 'f', 0]
  (log, message) = each(
    (some(concat(["from_m\n0\n"])), "line 1: there's no column called to_m"),
    (some(concat(["from_m,to_m\n"])), "there are no zones below the header"),
    (some(concat(["from_m,to_m\n0,6\n6,15\n"])), "line 3: no sample begins or ends at 15.00 m"),
    (some(utf16), "the file is UTF-16, so save it as CSV in UTF-8"),
    (none, `"log.csv": no such file or folder`),
  )
  if log is some(contents) { Fs.files["log.csv"] = contents }
  write_samples(twelve)
  Env.arguments = ["core.csv", "--resume", "log.csv", "--out", "new.csv"]
  Stdin.after(1s, "qq")
  expect main() == 1 and Log.lines == ["rocklog: --resume: {message}"]

  write_samples(twelve.replace("\n1,2,1,10", "\n1,2,1,x"))
  expect main() == 1 and Log.lines[1].starts_with("rocklog: line 3: ")
  expect Stdout.out.is_empty() and not Fs.files.has("new.csv")
}

test "a log that was made with a smaller minimum needs that minimum again" {
  _ = review_with(header + twelve, "-m 1 --out log.csv", ["g1\raqq"])
  Env.arguments = ["core.csv", "--resume", "log.csv"]
  expect main() == 1 and has_logged("rocklog: --resume: line 2: this zone would be 1.00 m thick")
  expect review_with(header + twelve, "-m 1 --resume log.csv", ["qq"])[0]
    .contains("Resumed with 2 zones.")
}

type Depths = List<u16> where it.size <= 4

test "any log is saved again byte for byte, if she makes no change or undoes them all" (
  drilling: Drilling,
  min_thickness: model.Length,
  keys: Keys,
  placed: Depths,
  later_keys: Keys,
) {
  hole = Model.new(drilling)
  (top, bottom) = hole.zones([])[0]
  minimum = "-m {meters(min(min_thickness, bottom - top))}"
  made = keys.map(key => key.bytes).join("")
    + placed.map(depth => "g{meters(top + Int(depth) % (bottom - top))}\ra").join("")
  undone = later_keys.map(key => key.bytes).join("") + "u".repeat(later_keys.size)
  _ = review_with(hole.file, "{minimum} --out first.csv", ["{made}qq"])
  _ = review_with(hole.file, "{minimum} --resume first.csv --out second.csv", ["{undone}qq"])
  expect Fs.files["second.csv"] == Fs.files["first.csv"]
}

const hidden_row = "a quoted cell runs over several lines, and may hide a row"

test "ditto marks can't hide a sample" {
  file = each(
    noted_header + "0,2,2,10,,,granite\n2,4,2,10,,,\"\n4,6,2,90,,,\"\n6,8,2,10,,,shale\n",
    noted_header + "0,2,2,10,,,granite\n2,4,2,10,,,\"\n4,6,2,90,,,shale\n6,8,2,10,,,\"\n",
    "note,{header}granite,0,2,2,10,,\n\",2,4,2,10,,\n\",4,6,2,90,,\nshale,6,8,2,10,,\n",
  )
  check_refused(file.into_bytes(), "line 3: {hidden_row}")
}

test "ditto marks can't hide a resumed boundary" {
  run_as_written()
  write_samples(twelve)
  Fs.files["log.csv"] = concat(["from_m,to_m,note\n0,4,oxide\n4,8,\"\n8,12,\"\n"])
  Env.arguments = ["core.csv", "--resume", "log.csv"]
  Stdin.after(1s, "qq")
  expect main() == 1 and Log.lines == ["rocklog: --resume: line 3: {hidden_row}"]
}

test "blank rows above a header are skipped, in the samples and in a log" {
  blanks = each(",,,,,\n", " \n", ",,,,,\n \n")
  _ = review_with("{blanks}{header}0,2,2,1,,\n", "", ["q"])
  expect printed_zones() == ["1 0.00 2.00 2.00 2.00 100.0 1.0 - -"]

  Fs.files["log.csv"] = concat([blanks, "from_m,to_m\n0,6\n6,12\n"])
  expect review_with(header + twelve, "--resume log.csv", ["q"])[0]
    .contains("Resumed with 2 zones.")
}

test "one meter's assay doesn't pass for a whole zone's grade" {
  _ = review_with(header + "0,1,1,10,,5\n1,100,99,10,,\n", "--out log.csv", ["q"])
  expect Fs.files["log.csv"].ends_with(
    "\n1,0.00,100.00,100.00,100.00,100.0,10.000000,,5.000000,100.00,0.00,1.00\r\n"
  )
  expect printed_zones() == ["1 0.00 100.00 100.00 100.00 100.0 10.0 - 5.000"]
  expect printed_below_table() == [
    "Zone 1: the copper average rests on only 1.00 of 100.00 m.",
    "Hole: the copper average rests on only 1.00 of 100.00 m.",
  ]
}

test "an average of exactly half its row gets no line, and old and new logs both resume" {
  samples = header + "0,2,2,10,4,1\n2,4,1,10,,\n4,5,0.5,50,,3\n7,8,1,50,,\n"
  _ = review_with(samples, "--out new.csv", ["g4\raqq"])
  saved = Fs.files["new.csv"].utf8_lossy().lines().map(line => copy line)
  expect saved[1].ends_with(",4.00,2.00,2.00") and saved[2].ends_with(",2.00,0.00,1.00")
  expect printed_below_table() == [
    "Zone 2: the copper average rests on only 1.00 of 4.00 m.",
    "Hole: the fractures average rests on only 2.00 of 8.00 m.",
    "Hole: the copper average rests on only 3.00 of 8.00 m.",
  ]

  older = saved.map(line => line.split(',').list()[..9].join(","))
  Fs.files["old.csv"] = older.join("\r\n").into_bytes()
  opening = review_with(samples, "--resume {each("new.csv", "old.csv")}", ["qq"])[0]
  expect opening.contains("Resumed with 2 zones.")
}

type Interruption = ctrl_c | lost_terminal | signal

// Reviews core.csv, and interrupts that once the keys have been pressed.
fn interrupt_after(keys: Str, options: Str, how: Interruption = :ctrl_c) {
  run_as_written()
  Env.arguments = "core.csv {options}".words().map(word => copy word)
  Stdin.after(1s, keys)
  match how {
    :ctrl_c => Stdin.after(2s, ctrl_c)
    :lost_terminal => Stdin.stays_open = false
    :signal => Signals.after(2s, :term)
  }

  expect main() == 130
  Stdin.stays_open = true
}

fn saved_zones(name: Str) -> List<Text> {
  Fs.files[name].utf8_lossy().lines()[1..].map(row => row.split(',').list()[1..3].join("–"))
}

test "each interrupted review is saved under a name of its own, and can be resumed" {
  write_samples(twelve)
  interrupt_after("a", "--out zones.csv")
  expect Log.lines == ["rocklog: the log so far is saved in zones.csv.unfinished"]
  expect printed_zones().size == 2
  first = copy Fs.files["zones.csv.unfinished"]

  interrupt_after("g4\ra", "--out zones.csv", :lost_terminal)
  interrupt_after("g4\ra", "--out zones.csv", :signal)
  expect saved_zones("zones.csv.unfinished{each(2, 3)}") == ["0.00–4.00", "4.00–12.00"]
  expect Signals.exit_signal == :term and not Fs.files.has("zones.csv")

  opening = review_with(header + twelve, "--resume zones.csv.unfinished --out zones.csv", ["q"])[0]
  expect opening.contains("Resumed with 2 zones.")
  expect Fs.files["zones.csv"] == first and Fs.files["zones.csv.unfinished"] == first
}

test "an interruption makes no file if the boundaries are as they began, or there's no --out" {
  write_samples(twelve)
  Fs.files["log.csv"] = concat(["from_m,to_m\n0,4\n4,12\n"])
  resuming = "--resume log.csv --out zones.csv"
  for keys in ["", "r", "au"] { interrupt_after(keys, "--out zones.csv") }
  for keys in ["", "g4\rm{down}", "g4\rxa"] { interrupt_after(keys, resuming) }
  interrupt_after("a", "")
  expect Fs.files.keys() == ["core.csv", "log.csv"] and Log.lines.is_empty()

  interrupt_after("g4\rx", resuming)
  expect Fs.files.keys() == ["core.csv", "log.csv", "zones.csv.unfinished"]
  expect saved_zones("zones.csv.unfinished") == ["0.00–12.00"]
}

// What she does at a depth. A boundary that's carried goes down by 1 m.
table Deed | keys: Str {
  place    | "a"
  take_out | "x"
  move     | "m{down}a"
}

type Inside = Int where 1 <= it <= 4
type Deeds = List<(Inside, Deed)> where it.size <= 4

test "an interruption leaves a new log of exactly her boundaries, just if she changed them" (
  resumed: Set<Inside>,
  deeds: Deeds,
  how: Interruption,
  taken: [Bool; 3],
) {
  var boundaries = Set<Int>(), keys = ""
  for depth in resumed { boundaries.add(depth) }
  began = zones_of(boundaries)
  for (depth, deed) in deeds {
    if deed is :move and (not boundaries.has(depth) or boundaries.has(depth + 1)) { continue }
    keys.add("g{depth}\r{deed.keys}")
    if deed is :place { boundaries.add(depth) } else { boundaries.swap_remove(depth) }
    if deed is :move { boundaries.add(depth + 1) }
  }

  Fs.files["log.csv"] = concat(["from_m,to_m\n", began.join("\n").replace("–", ",")])
  names = ["", "2", "3", "4"].map(number => "zones.csv.unfinished{number}")
  for at, is_taken in taken {
    if is_taken { Fs.files[names[at]] = concat(["another log"]) }
  }

  before = copy Fs.files
  interrupt_after(keys + each("", "l", "g"), "-m 1 --resume log.csv --out zones.csv", how)
  for name, contents in before { expect Fs.files[name] == contents }
  is_changed = zones_of(boundaries) != began
  expect Fs.files.size == before.size + Int(is_changed)
  if not is_changed { return }

  free = names[taken.find(false) else 3]
  expect Log.lines == ["rocklog: the log so far is saved in {free}"]
  Env.arguments = ["core.csv", "-m", "1", "--resume", free]
  again = opening_state(cli.read<Options>("rocklog")).review.zoning
  expect again.zones().map(zone => report.span_text(again.hole, zone)) == zones_of(boundaries)
}

// The zones of a 6 m hole with boundaries at these meters.
fn zones_of(boundaries: Set<Int>) -> List<Text> {
  depths = (boundaries.keys() + [0, 6]).sorted()
  List.filled_by(depths.size - 1, at => "{depths[at]}.00–{depths[at + 1]}.00")
}

test "an unfinished log that can't be saved is still printed, with the reason and the same code" {
  Fs.free_bytes = 0
  interrupt_after("a", "--out zones.csv")
  expect Stdout.out.contains(second_zone) and Fs.files.keys() == ["core.csv"]
  reason = `"./zones.csv.unfinished": the disk is full`
  expect Log.lines == ["rocklog: can't save the log so far, which is printed above: {reason}"]
}

test "reviews that are interrupted at the same moment each keep their own log" {
  Env.arguments = ["core.csv", "--out", "zones.csv"]
  out = cli.read<Options>("rocklog").out else panic("--out is given")
  logs: List<Text> = ["first", "second", "third"]
  saves = tasks.map(logs, 3, log => save_unfinished(out, log))
  for at, save in saves {
    expect save is :unfinished(name) and Fs.files[name] == logs[at]
  }
}

test "a short hole is reported before a mistake in the log, and that before a taken --out" {
  write_samples(twelve)
  Fs.files["log.csv"] = concat(["from_m,to_m\n0,6\n6,15\n"])
  (minimum, message) = each(
    ("", "--resume: line 3: no sample begins or ends at 15.00 m"),
    ("--min-thickness 13", "the hole is 12.00 m long, which is less than --min-thickness"),
  )
  Env.arguments = "core.csv --resume log.csv --out log.csv {minimum}".words().map(word => copy word)
  expect main() == 1 and Log.lines == ["rocklog: {message}"]
}

test "another hole's log is resumed if its depths fit" {
  rows = twelve.lines().map(row => "A,{row}\n")
  Fs.files["log.csv"] = concat(["hole_id,from_m,to_m\nB,0,4\nB,4,12\n"])
  opening = review_with("hole_id,{header}{rows.join("")}", "--resume log.csv", ["qq"])[0]
  expect opening.contains("Resumed with 2 zones.")
  expect opening.contains("Boundary at 6.00 m? Strength 50.0%")
}

test "a row that's short of cells can still pass for part of a note" {
  _ = review_with(noted_header + "0,2,2,10,,,\"\n2,4,2,90\"\n4,6,2,10,,,shale\n", "", ["q"])
  expect printed_zones() == ["1 0.00 6.00 6.00 4.00 66.6 10.0 - -"]
}

test "a folder or a dangling link counts as a taken name for an unfinished log" {
  write_samples(twelve)
  io.make_folders("zones.csv.unfinished")
  file_details.make_symlink("gone.csv", "zones.csv.unfinished2")
  interrupt_after("a", "--out zones.csv")
  expect Log.lines == ["rocklog: the log so far is saved in zones.csv.unfinished3"]
  expect saved_zones("zones.csv.unfinished3").size == 2 and not io.exists("gone.csv")
}

test "Ctrl-C in a small window prints and saves the whole log, with its cautions" {
  run_as_written()
  write_samples(twelve.replace("0,1,1,10,,", "0,1,1,10,,5"))
  Env.arguments = ["core.csv", "--out", "zones.csv"]
  Stdin.after(1s, "a")
  resize_after(2s, 80, 9)
  Stdin.after(3s, "u{ctrl_c}")
  expect main() == 130 and printed_zones().size == 2
  expect printed_below_table() == [
    "Zone 1: the copper average rests on only 1.00 of 6.00 m.",
    "Hole: the copper average rests on only 1.00 of 12.00 m.",
  ]
  expect Log.lines == ["rocklog: the log so far is saved in zones.csv.unfinished"]
  expect Fs.files["zones.csv.unfinished"].utf8_lossy().lines()[1]
    == "1,0.00,6.00,6.00,6.00,100.0,10.000000,,5.000000,6.00,0.00,1.00"
}
