// Whole reviews, from the options to the printed log. The tests of main's parts use these helpers
// too.
import tasks
import extra/tui
import ./desk { Desk, ctrl_c, down, up }
import ./helpers { plain_lines, steps }
import ./model { Drilling, Model }

with main

const example: [u8] = embed "../example.csv"
const readme: [u8] = embed "../README.md"

const second_zone =
  "   2    2.00  6.00      4.00         4.00  100.0      50.0          -       -\n"

fn write_samples(rows: Str) { Fs.files["core.csv"] = concat([header, rows]) }

fn has_logged(text: Str) -> Bool { Log.lines.any(line => line.contains(text)) }

// The rows of the printed log, without its headings or the whole hole's row.
fn printed_zones() -> List<Text> {
  lines = plain_lines(Stdout.out.utf8_lossy())
  headings = lines.find_last_where(line => line.ends_with("Copper")) else panic("there's no log")
  copy lines[headings + 1..lines.size - printed_below_table().size - 1]
}

fn printed_below_table() -> List<Text> {
  lines = Stdout.out.utf8_lossy().lines().map(line => copy line)
  hole = lines.find_last_where(line => line.starts_with("Hole ")) else panic("there's no log")
  copy lines[hole + 1..]
}

// What the terminal shows once this much more time has passed.
fn frame_in(time: Duration) -> tui.Frame {
  _ = tasks.sleep(time)
  var pane = tui.Pane.new(Terminal.columns, Terminal.rows, 0)
  _ = pane.push(Stdout.out)
  pane.frame(0)
}

fn screen_in(time: Duration) -> Text { plain_lines(frame_in(time).text()).join("\n").trim() }

fn resize_after(time: Duration, columns: Int, rows: Int) {
  Terminal.after(time, columns, rows)
  Signals.after(time, :winch)
}

// Runs a whole review, which the last of the keys must finish. Returns the screen that it opened
// on, and the one after each of the other groups of keys.
fn review_with(samples: Str, options: Str, keys: [Str]) -> List<Text> {
  run_as_written()
  Fs.files["core.csv"] = copy samples.bytes
  Env.arguments = "core.csv {options}".words().map(word => copy word)
  for at, group in keys { Stdin.after(2s * (at + 1), group) }
  (code, screens) = tasks.all(
    () => main(),
    () => List.filled_by(keys.size, at => screen_in(if at == 0 { 1s } else { 2s })),
  )
  expect code == 0
  screens
}

table Key    | bytes: Str {
  accept     | "a"
  refuse     | "r"
  undo       | "u"
  up_arrow   | up
  down_arrow | down
  zoom       | "z"
  log        | "l"
}

type Keys = List<Key> where it.size <= 16

fn centimeters(depth: Str) -> Int {
  depth.replace(".", "").to_int() else panic("it's not a depth")
}

fn depth_offered(screen: Str) -> Int? {
  line = try screen.lines().first_where(text => text.contains("Boundary at"))
  centimeters(line.words().list()[3])
}

// The chart's lines are what the model says, and its sides meet at the boundary.
fn check_chart(screen: Str, hole: Model, boundary: Int) {
  var sides = List<(Int, Int)>()
  for line in screen.lines()[1..] {
    (top, some(rest)) = line.trim_prefix("Average ").cut_text("–") else continue
    (bottom, numbers) = rest.cut(' ')
    expect numbers == hole.chart_row(centimeters(top), centimeters(bottom))
    if line.starts_with("Average") { sides.push((centimeters(top), centimeters(bottom))) }
  }

  expect sides.size == 2 and sides[0].1 == boundary and sides[1].0 == boundary
}

test "README.md's example runs as it's shown" {
  keys: List<Str> = ["aa", "aaaaqq"]
  screens = review_with(example.utf8_lossy(), "--min-thickness 3 --out zones.csv", keys)
  printed = plain_lines(Stdout.out.utf8_lossy()).last_items(8).join("\n")
  saved = Fs.files["zones.csv"].utf8_lossy().lines().join("\n")
  shown = plain_lines(readme.utf8_lossy()).join("\n")
  expect shown.contains("```\n{screens[1]}\n```")
  expect shown.contains("Copper\n{printed}\n\n") and shown.contains("\n\n{saved}\n\n")
}

// The minimum thickness

test "the minimum thickness is 2 m unless she chooses another" {
  run_as_written()
  rows = "0,1.99,1.99,10,,\n1.99,2,0.01,50,,\n2,2.01,0.01,50,,\n2.01,6,3.99,50,,\n"
  write_samples(rows)
  Stdin.after(2s, up)
  Stdin.after(4s, "qq")
  (code, (first, after_up)) = tasks.all(() => main(), () => (screen_in(1s), screen_in(2s)))
  expect first.contains("Boundary at 2.00 m?") and after_up.contains("Boundary at 2.00 m?")
  expect after_up.contains("That would make a zone thinner than 2.00 m.") and code == 0
}

test "the minimum thickness can be chosen" {
  run_as_written()
  Env.arguments = ["core.csv", "--min-thickness", "2.5"]
  Stdin.after(1s, "aq")
  expect main() == 0 and Stdout.out.contains("   2    3.00  6.00")
}

test "a minimum has to be in whole centimeters, and above zero" {
  Env.arguments = ["core.csv", "--min-thickness", each("0", "-1", "0.015", "thick")]
  expect main() == 2
}

test "a hole that can't hold one zone is refused" {
  Env.arguments = ["core.csv", "-m", "6.01"]
  expect main() == 1 and has_logged("the hole is 6.00 m long")
}

// The log is printed however a review ends

test "finishing puts the terminal back and prints the log" {
  run_as_written()  // If a key were lost, the program would rightly keep running.
  Stdin.after(1s, "aq")
  expect main() == 0 and Terminal.mode is :normal
  expect Stdout.out.contains(second_zone)
}

test "finishing early keeps what she accepted, and leaves out the boundary that's still offered" {
  run_as_written()
  write_samples(hardness_rows([10, 10, 49, 49, 51, 51]))
  Env.arguments = ["core.csv", "--out", "log.csv"]
  Stdin.after(1s, each("aqq", "alq"))
  expect main() == 0 and Stdout.out.contains(second_zone)
  expect Fs.files["log.csv"].ends_with("2,2.00,6.00,4.00,4.00,100.0,50.000000,,,4.00,0.00,0.00\r\n")
}

test "Ctrl-C isn't a success, but prints the log" {
  run_as_written()
  Stdin.after(1s, "a{ctrl_c}")
  expect main() == 130 and Stdout.out.contains(second_zone)
}

test "Ctrl-C prints a boundary that's being carried where it was, and works in the question too" {
  run_as_written()
  write_samples(steps)
  Stdin.after(1s, "aag0{each("\rnm{down}{down}{down}", "")}{ctrl_c}")
  expect main() == 130
  expect printed_zones() == [
    "1 0.00 4.00 4.00 4.00 100.0 10.0 - -",
    "2 4.00 8.00 4.00 4.00 100.0 50.0 - -",
    "3 8.00 12.00 4.00 4.00 100.0 30.0 - -",
  ]
}

test "SIGTERM puts the terminal back and prints the log" {
  run_as_written()
  Stdin.after(1s, "a")
  Signals.after(2s, :term)
  _ = main()
  expect Terminal.mode is :normal and Signals.exit_signal == :term
  expect Stdout.out.contains(second_zone)
}

// The log's numbers

test "one meter's assay doesn't pass for a whole zone's grade" {
  _ = review_with(header + "0,1,1,10,,5\n1,100,99,10,,\n", "--out log.csv", ["q"])
  expect Fs.files["log.csv"].ends_with(
    "\n1,0.00,100.00,100.00,100.00,100.0,10.000000,,5.000000,100.00,0.00,1.00\r\n"
  )
  expect printed_zones() == ["1 0.00 100.00 100.00 100.00 100.0 10.0 - 5.000"]
  expect printed_below_table() == [
    "Zone 1: the copper average rests on only 1.00 of 100.00 m.",
    "Hole: the copper average rests on only 1.00 of 100.00 m.",
  ]
}

test "an average of exactly half its row gets no line, and old and new logs both resume" {
  samples = header + "0,2,2,10,4,1\n2,4,1,10,,\n4,5,0.5,50,,3\n7,8,1,50,,\n"
  _ = review_with(samples, "--out new.csv", ["g4\raqq"])
  saved = Fs.files["new.csv"].utf8_lossy().lines().map(line => copy line)
  expect saved[1].ends_with(",4.00,2.00,2.00") and saved[2].ends_with(",2.00,0.00,1.00")
  expect printed_below_table() == [
    "Zone 2: the copper average rests on only 1.00 of 4.00 m.",
    "Hole: the fractures average rests on only 2.00 of 8.00 m.",
    "Hole: the copper average rests on only 3.00 of 8.00 m.",
  ]

  older = saved.map(line => line.split(',').list()[..9].join(","))
  Fs.files["old.csv"] = older.join("\r\n").into_bytes()
  opening = review_with(samples, "--resume {each("new.csv", "old.csv")}", ["qq"])[0]
  expect opening.contains("Resumed with 2 zones.")
}

test "the printed, saved and on-screen logs have the zones that she saw and accepted" (
  drilling: Drilling,
  keys: Keys,
) {
  run_as_written()
  hole = Model.new(drilling)
  Fs.files["core.csv"] = copy hole.file.bytes
  Env.arguments = ["core.csv", "-m", "0.01", "--out", "log.csv"]

  // She only knows the depths that the screen shows her. A refusal is kept as none.
  var desk = Desk.open(read_hole(cli.read<Options>("rocklog")), (80, 40))
  var decisions = List<Int?>()
  desk.press("")
  for key in keys {
    if depth_offered(desk.screen) is some(depth) {
      check_chart(desk.screen, hole, depth)
      if key is :accept { decisions.push(depth) }
      if key is :refuse { decisions.push(none) }
    }

    if key is :undo { _ = decisions.pop() }
    desk.press(key.bytes)
  }

  var shown = List<Text>(), saved = List<Text>(), below = List<Text>()
  for at, (top, bottom) in hole.zones(decisions.filter_map(depth => depth)) {
    shown.push("{at + 1} {hole.shown_row(top, bottom)}")
    saved.push("{at + 1},{hole.saved_row(top, bottom)}")
    below += hole.lines_below("Zone {at + 1}", top, bottom)
  }

  if depth_offered(desk.screen) is not none { desk.press("q") }
  headings = "Zone From m To m Length m Recovered m % Hardness Fractures Copper"
  expect desk.screen.contains("{headings}\n{shown.join("\n")}\n\n")

  // The real program gets the same keys, all at once.
  Stdin.after(1s, keys.map(key => key.bytes).join("") + "qq")
  expect main() == 0
  whole = hole.zones([])[0]
  printed = plain_lines(Stdout.out.utf8_lossy()).join("\n")
  shown.push("Hole {hole.shown_row(whole.0, whole.1)}")
  below += hole.lines_below("Hole", whole.0, whole.1)
  expect printed.ends_with("{headings}\n{(shown + below).join("\n")}")
  expect Fs.files["log.csv"].utf8_lossy().lines()[1..].join("\n") == saved.join("\n")
}

test "any allowed window has separate headings, the question and whole readings on each side" (
  drilling: Drilling,
  extra_columns: u8,
  extra_rows: u8,
) {
  run_as_written()
  hole = Model.new(drilling)
  Fs.files["core.csv"] = copy hole.file.bytes
  Env.arguments = ["core.csv", "-m", "0.01"]
  window = (60 + each(0, 1, 2, 3, Int(extra_columns)), 16 + each(0, Int(extra_rows)))
  var desk = Desk.open(read_hole(cli.read<Options>("rocklog")), window)
  desk.press("")
  if not desk.state.review.queue.is_empty() {
    expect desk.screen.lines().has("Depth m Recov. Hardness Fractures Copper")
    check_chart(desk.screen, hole, depth_offered(desk.screen) else panic("there's no question"))
    expect desk.screen.lines().count(line => line.contains("–") and line[0].is_digit()) >= 2
  }

  // Nothing in the log is cut, and no heading runs into the next.
  desk.press("l")
  log = desk.screen.lines()
  headings = log.first_where(line => line.contains("%")) else panic("there are no headings")
  whole = "Zone From m To m Length m Recovered m % Hardness Fractures Copper"
  for word in headings.words() { expect whole.words().has(word) }
  expect not log[1..].any(line => line.contains("…"))
}
