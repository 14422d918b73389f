// The cursor and the question about a depth, as she sees them.
import ./core { Core }
import ./desk { Desk, backspace, down, end_key, escape, up }
import ./helpers { plain_lines, steps, thirty_layers, twelve, with_gap }
import ./model { Drilling, Length, Model }
import ./sample_file
import ./zoning { Verdict, Zoning }

const too_thin = "That would make a zone thinner than 2.00 m."

// Each zone's depths and hardness, as they would be printed.
fn Desk.zones(self) -> Text {
  lines = plain_lines(report.printed_log(@state.review.zoning))
  lines[1..lines.size - 1]
    .map(line => {
      cells = line.words().list()
      "{cells[1]}–{cells[2]} ({cells[6]})"
    })
    .join(", ")
}

test "the cursor lands where samples meet, and never steps onto an end of the hole" {
  var desk = Desk.new(with_gap)
  desk.check("g{each("100", "103.5")}\r", ["Place a boundary at 103.00 m?"])
  desk.check_no_change(up)
  desk.check("g{each("103.51", "106")}\r", ["Place a boundary at 104.00 m?"])
  desk.check("g{each("106.01", "112")}\r", ["Place a boundary at 108.00 m?"])
  desk.check_no_change(down)
  desk.check(up, ["Place a boundary at 104.00 m?"])
}

test "a wrong depth is left for her to correct" {
  var desk = Desk.new(with_gap, each((80, 24), (60, 16)))
  typed = each("99.99", "112.01", "103.005", "1.2.3", "9".repeat(30), "")
  advice = "Give a depth from 100.00 to 112.00 m, in whole centimeters."
  desk.check("g{typed}\r", [advice, "Go to depth (m): {typed}".trim()])
  desk.check(each(backspace, "\x08").repeat(31) + "104\r", ["Place a boundary at 104.00 m?"])
  expect not desk.screen.contains("depth")
}

test "a pasted depth is dropped, and a typed one may begin with its point" {
  var desk = Desk.new(twelve)
  desk.check("g\x1b[200~7\x1b[201~.5", ["Go to depth (m): .5\n"])
  desk.check("\r", ["Place a boundary at 1.00 m? Strength 9.1%"])
}

test "a narrow window has all of a deep hole's advice, and the end of a long answer" {
  var desk = Desk.new("1000,1100,100,10,,\n1100,1200,100,50,,\n", (60, 16))
  desk.check(each("", "g1100\r") + "g{"9".repeat(100)}12\r", [
    "Give a depth from 1000.00 to 1200.00 m, in whole\ncentimeters.\n",
    "Go to depth (m): …999",
    "99912\n",
    "Average 1100.00–1200.00",
  ])
}

test "the question takes no other keys, and only leaving the cursor drops a shift" {
  var desk = Desk.new(twelve)
  desk.check(down, ["1 zone ", "Boundary at 7.00 m?"])
  desk.check_no_change("g9aqqu{escape}")
  desk.check("g99{backspace}\r", ["Place a boundary at 9.00 m?"])
  for key in ["r", "x", "m", "p", "n", "ll"] { desk.check_no_change(key) }
  desk.check(escape, ["Boundary at 6.00 m? Strength 100.0% "])
}

test "Esc from the question leaves the log and its notice as they were" {
  var desk = Desk.new(thirty_layers, each((80, 24), (60, 16)), 100)
  desk.check("a".repeat(25) + "q" + down.repeat(20), ["Press q again"])
  before = desk.screen
  desk.check("g{down}{up}{up}{end_key}lq\r", ["Log so far", "Give a depth"])
  desk.press(escape)
  expect desk.screen == before and desk.state.selected_zone == 20
}

test "the log leads back to the cursor, and Esc from there to the finished log" {
  var desk = Desk.new(twelve)
  desk.check("ag3\r", ["Place a boundary at 3.00 m? Strength <0.1%", "Average 3.00–6.00"])
  desk.check(each("l", "q"), ["Finished log"])
  desk.check(each("l", escape), ["Place a boundary at 3.00 m?"])
  desk.check(escape, ["Finished log"])
}

test "the cursor zooms, undoes and finishes as a proposal does" {
  var desk = Desk.new(twelve, (60, 16))
  desk.check("ag6\r", ["Accepted boundary at 6.00 m Strength 100.0%", "\n5.00–6.00"])
  desk.check("z", ["\n0.00–6.00"])
  desk.check(each("u", "lu"), ["Place a boundary at 6.00 m?", "6.00 m is no longer accepted."])
  desk.check("q", ["Press q again"])
  desk.press("q")
  expect desk.session.has_quit()
}

test "a hole of one sample has nowhere to go" {
  var desk = Desk.new("0,5,5,10,,\n")
  desk.check("g", ["This hole has only one sample.", "Finished log"])
  expect desk.state.prompt is none
}

test "she places a boundary of her own, and the proposals go on around it" {
  var desk = Desk.new(twelve)
  desk.check("g3\r", [
    "Place a boundary at 3.00 m? Strength 33.3%",
    "Average 0.00–3.00 100.0% 10.0",
    "Average 3.00–12.00 100.0% 36.7",
  ])
  desk.check("a", ["Accepted boundary at 3.00 m Strength 33.3%"])
  desk.check_no_change("ar")
  desk.check("{down}a", [too_thin, "2 zones"])
  desk.check(escape, ["Boundary at 6.00 m? Strength 66.7%"])
  desk.press("aq")
  expect desk.session.has_quit()
  expect desk.zones() == "0.00–3.00 (10.0), 3.00–6.00 (10.0), 6.00–12.00 (50.0)"
}

test "a boundary may have no strength, or be beside a refusal" {
  var desk = Desk.new(twelve)
  (keys, zones) = each(("ag3\ra", "3 zones"), ("rg7\ra", "2 zones"))
  desk.check(keys, ["Accepted boundary", zones])
}

test "a refusal stays if a boundary there would make a zone too thin" {
  var desk = Desk.new(twelve)
  desk.check("rg7\rapa", ["Refused boundary at 6.00 m", too_thin, "2 zones"])
}

test "an early boundary is taken out without the later ones, and is proposed again" {
  var desk = Desk.new(steps)
  desk.check("aa", ["Finished log"])
  desk.check("g4\rx", ["Took out 4.00 m.", "Place a boundary at 4.00 m?"])
  expect desk.zones() == "0.00–8.00 (30.0), 8.00–12.00 (30.0)"
  desk.check(escape, ["Boundary at 4.00 m? Strength 100.0%"])
  desk.check("u", ["4.00 m is accepted again."])
  expect desk.zones() == "0.00–4.00 (10.0), 4.00–8.00 (50.0), 8.00–12.00 (30.0)"
  desk.check("u", ["8.00 m is no longer accepted."])
  expect desk.zones() == "0.00–4.00 (10.0), 4.00–12.00 (40.0)"
}

test "the cursor's sides pass a refusal, which can be replaced or taken out" {
  var desk = Desk.new(twelve)
  desk.check("rg6\r", ["Refused boundary at 6.00 m Strength 100.0%"])
  desk.check(down, ["Place a boundary at 7.00 m? Strength 71.4%", "Average 0.00–7.00 100.0% 15.7"])
  desk.press("pa")
  expect desk.zones() == "0.00–6.00 (10.0), 6.00–12.00 (50.0)"
  desk.check("u", ["1 zone ", "Refused boundary at 6.00 m", "6.00 m is refused again."])
  desk.check("x{escape}", ["Boundary at 6.00 m?"])
}

test "a refusal that was replaced only comes back by undo" {
  var desk = Desk.new(twelve)
  desk.press("rg6\rax")
  if each(true, false) {
    desk.check(escape, ["Boundary at 6.00 m? Strength 100.0%"])
  } else {
    desk.check("uu", ["Refused boundary at 6.00 m", "6.00 m is refused again."])
  }
}

test "a boundary is carried as far as the minimum allows, and put down or put back" {
  var desk = Desk.new(steps)
  desk.press("aag0\rn")
  before = desk.state.review
  moving = "Move 4.00 m to 6.00 m? Strength 33.3%"
  desk.check("m{down}{down}", [moving, "Average 0.00–6.00", "Average 6.00–8.00"])
  desk.check(down, [moving, too_thin])
  expect desk.state.review == before
  if each(true, false) {
    desk.check("a", ["Accepted boundary at 6.00 m", "Moved 4.00 m to 6.00 m."])
    expect desk.zones() == "0.00–6.00 (23.3), 6.00–8.00 (50.0), 8.00–12.00 (30.0)"
    desk.check("u", ["Place a boundary at 6.00 m?", "Moved 6.00 m back to 4.00 m."])
  } else {
    desk.check(escape, ["Accepted boundary at 4.00 m"])
  }

  expect desk.state.review == before
}

test "a boundary is carried past a refusal or onto it, and putting it where it was is no change" {
  var desk = Desk.new(steps)
  beside_refusal = Map.of_pairs<Size, Verdict>([(3, :accepted), (4, :refused)])
  desk.press("rag8\rm{up.repeat(5)}a")
  expect desk.zones() == "0.00–3.00 (10.0), 3.00–12.00 (36.7)"
  expect desk.state.review.zoning.decisions == beside_refusal
  desk.press("m{down}a")
  expect desk.state.review.zoning.decisions == Map.of_pairs<Size, Verdict>([(4, :accepted)])
  desk.press("mau")
  expect desk.state.review.zoning.decisions == beside_refusal
}

test "however small the minimum, a boundary isn't carried onto another or onto an end" {
  var desk = Desk.new(steps, min_thickness: 1)
  (from, key, to) = each((4, up, 1), (4, down, 7), (8, up, 5), (8, down, 11))
  desk.check("aag{from}\rm{key.repeat(6)}", [
    "Move {from}.00 m to {to}.00 m?",
    "thinner than 0.01 m",
  ])
}

test "a boundary that's being carried can be zoomed, and other keys do nothing" {
  var desk = Desk.new(steps, (60, 16))
  desk.check("aag4\rm{down}z", ["Move 4.00 m to 5.00 m?", "\n0.00–5.00"])
  for key in ["u", "x", "m", "r", "p", "n", "g", "l", "qq", "\r"] { desk.check_no_change(key) }
}

// A plain model of the cursor's keys, which works in depths and keeps a copy of the decisions from
// before each change. `places` has each depth where samples meet, and the two ends.
type Notebook {
  places: List<Int>,
  min_thickness: Int,
  decisions: Map<Int, Verdict>,
  earlier: List<Map<Int, Verdict>> = [],
  cursor: Int = 0,
  lifted: Int? = none,
}

fn Notebook.boundaries(self, except: Int?) -> List<Int> {
  @places.filter(depth => {
    @is_end(depth) or (@decisions.get(depth) == :accepted and except != depth)
  })
}

fn Notebook.is_end(self, depth: Int) -> Bool { @places.first() == depth or @places.last() == depth }

fn Notebook.fits(self, depth: Int) -> Bool {
  @boundaries(@lifted).all(other => (other - depth).abs() >= @min_thickness)
}

fn Notebook.decide(edit self, depth: Int, verdict: Verdict?) {
  @earlier.push(@decisions)
  @decisions.swap_remove(@lifted else depth)
  if verdict is some(given) { @decisions[depth] = given }
}

table Key    | bytes: Str {
  accept     | "a"
  refuse     | "r"
  take_out   | "x"
  pick_up    | "m"
  undo       | "u"
  previous   | "p"
  next       | "n"
  up_arrow   | up
  down_arrow | down
}

fn Notebook.press(edit self, key: Key) {
  (here, verdict) = (@cursor, copy @decisions.get(@cursor))
  ahead = if key is :up_arrow | :previous {
    @places.filter(depth => depth < here).reversed()
  } else {
    @places.filter(depth => depth > here)
  }

  match (key, @lifted) {
    (:up_arrow | :down_arrow, some(_)) if @fits(ahead[0]) => @cursor = ahead[0]
    (:up_arrow | :down_arrow, none) if not @is_end(ahead[0]) => @cursor = ahead[0]
    (:previous | :next, none) =>
      @cursor = ahead.first_where(depth => @decisions.has(depth)) else here
    (:accept, some(origin)) => {
      if here != origin { @decide(here, :accepted) }
      @lifted = none
    }
    (:accept, none) if @fits(here) => @decide(here, :accepted)
    (:take_out, none) if verdict is not none => @decide(here, none)
    (:pick_up, none) if verdict == :accepted => @lifted = here
    (:undo, none) => @decisions = @earlier.pop() else return
    else => {}
  }
}

fn Notebook.check(self, desk: Desk, hole: Model) {
  here = meters(@cursor)
  expect desk.screen.contains(match (@lifted, @decisions.get(@cursor)) {
    (some(origin), _) => "Move {meters(origin)} m to {here} m?"
    (_, none) => "Place a boundary at {here} m?"
    (_, some(:accepted)) => "Accepted boundary at {here} m"
    (_, some(:refused)) => "Refused boundary at {here} m"
  })

  others = @boundaries(@lifted else @cursor)
  below = others.partition_point(depth => depth < @cursor)
  for (top, bottom) in [(others[below - 1], @cursor), (@cursor, others[below])] {
    expect desk.screen.contains(
      "Average {meters(top)}–{meters(bottom)} {hole.chart_row(top, bottom)}"
    )
  }

  zones = hole.zones(@boundaries(none).filter(depth => not @is_end(depth)))
  printed = plain_lines(report.printed_log(desk.state.review.zoning))
  for at, (top, bottom) in zones {
    expect printed[at + 1] == "{at + 1} {hole.shown_row(top, bottom)}"
    expect bottom - top >= @min_thickness
  }
}

// She may answer a proposal, then goes to a depth, presses some keys and leaves the cursor.
// Beginning with a move makes those common.
data Visit { answer: Verdict?, depth: u16, begins_with_move: Bool, keys: Keys }
type Keys = List<Key> where it.size <= 8
type Visits = List<Visit> where it.size <= 6

test "any keys do what the model says, and undo retraces the decisions and proposals" (
  drilling: Drilling,
  min_thickness: Length,
  visits: Visits,
) {
  hole = Model.new(drilling)
  samples = sample_file.parse(hole.file)
  if samples.size == 1 { return }
  start = Zoning.new(Core.new(samples), min_thickness) catch zoning.HoleTooShort(_) { return }
  places: List<Int> = [samples[0].top] + samples.map(one => one.bottom)
  var desk = Desk.open(start, (60, 16))
  var notes = Notebook { places, min_thickness, decisions: Map() }
  var queues: List<List<Boundary>> = [desk.state.review.queue]
  for visit in visits {
    if visit.answer is some(verdict) and desk.state.review.current() is some(offered) {
      notes.decide(places[offered.edge], verdict)
      desk.press(if verdict is :accepted { "a" } else { "r" })
      queues.push(desk.state.review.queue)
    }

    typed = places[0] + Int(visit.depth) % (places[places.size - 1] - places[0] + 1)
    notes.cursor = places[1..places.size - 1].sorted_by(depth => (depth - typed).abs())[0]
    desk.press("g{meters(typed)}\r")
    notes.check(desk, hole)
    opening: List<Key> = if visit.begins_with_move { [:accept, :pick_up] } else { [] }
    for key in opening + visit.keys {
      notes.press(key)
      desk.press(key.bytes)
      notes.check(desk, hole)
      queues.push(desk.state.review.queue)
      queues.truncate(notes.earlier.size + 1)
    }

    desk.press(escape.repeat(if notes.lifted.take() is none { 1 } else { 2 }))
  }

  for at in reverse 0..notes.earlier.size {
    desk.press("u")
    expect desk.state.review.queue == queues[at]
    for edge, depth in places {
      expect desk.state.review.zoning.verdict(edge) == notes.earlier[at].get(depth)
    }
  }

  desk.check("u", ["There's nothing to undo."])
}
