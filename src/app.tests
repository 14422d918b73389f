// Reviews as she sees them: keys go in, and the screen is read back.
import extra/term_ui as ui
import ./helpers { core_from, hardness_rows, plain_lines }
import ./view
import ./zoning { Zoning }

const up = "\x1b[A"
const down = "\x1b[B"
const escape = "\x1b"
const backspace = "\x7f"

// `screen` has one space between words, and no bars or borders.
type Desk { state: App, session: ui.Session, window: (Int, Int), screen: Text = "" }

fn Desk.new(rows: Str, window: (Int, Int) = (80, 24), min_thickness: Size = 200) -> Desk {
  state = App { review: Review.new(Zoning.new(core_from(rows), min_thickness)) }
  var desk = Desk { state, session: ui.Session.new(window), window }
  desk.press("")
  desk
}

fn twelve() -> Text {
  hardness_rows([10, 10, 10, 10, 10, 10, 50, 50, 50, 50, 50, 50])
}

fn steps() -> Text {
  hardness_rows([10, 10, 10, 10, 50, 50, 50, 50, 30, 30, 30, 30])
}

const too_thin = "That would make a zone thinner than 2.00 m."

// Each zone's depths and hardness, as they would be printed.
fn Desk.zones(self) -> Text {
  lines = plain_lines(report.as_table(@state.review.zoning))
  lines[1..lines.size - 1]
    .map(line => {
      cells = line.words().list()
      "{cells[1]}–{cells[2]} ({cells[6]})"
    })
    .join(", ")
}

fn Desk.press(edit self, keys: Str) {
  @session.send_keys(keys, uses_alt: false)
  frame = @session.render((edit provider) => with ui.View = edit provider {
    view.show(edit @state, @window)
  })

  @screen = plain_lines(frame.text()).join("\n")
}

// After these keys, the screen has each of the texts.
fn Desk.check(edit self, keys: Str, texts: [Str]) {
  @press(keys)
  for text in texts { expect @screen.contains(text) }
}

fn Desk.check_no_change(edit self, keys: Str) {
  (state, screen) = (@state, @screen)
  @press(keys)
  expect @screen == screen and @state == state and not @session.has_quit()
}

test "the cursor lands where samples meet, and never steps onto an end of the hole" {
  var desk = Desk.new("100,103,3,10,,\n103,104,1,10,,\n108,112,4,50,,\n")
  desk.check("g{each("100", "103.5")}\r", ["Place a boundary at 103.00 m?"])
  desk.check_no_change(up)
  desk.check("g{each("103.51", "106")}\r", ["Place a boundary at 104.00 m?"])
  desk.check("g{each("106.01", "112")}\r", ["Place a boundary at 108.00 m?"])
  desk.check_no_change(down)
  desk.check(up, ["Place a boundary at 104.00 m?"])
}

test "a wrong depth is left for her to correct" {
  var desk = Desk.new("100,103,3,10,,\n103,104,1,10,,\n108,112,4,50,,\n", each((80, 24), (60, 16)))
  typed = each("99.99", "112.01", "103.005", "1.2.3", "9".repeat(30), "")
  advice = "Give a depth from 100.00 to 112.00 m, in whole centimeters."
  desk.check("g{typed}\r", [advice, "Go to depth (m): {typed}".trim()])
  desk.check(each(backspace, "\x08").repeat(31) + "104\r", ["Place a boundary at 104.00 m?"])
  expect not desk.screen.contains("depth")
}

test "a narrow window has all of a deep hole's advice, and the end of a long answer" {
  var desk = Desk.new("1000,1100,100,10,,\n1100,1200,100,50,,\n", (60, 16))
  desk.check(each("", "g1100\r") + "g{"9".repeat(100)}12\r", [
    "Give a depth from 1000.00 to 1200.00 m, in whole\ncentimeters.\n",
    "Go to depth (m): …999",
    "99912\n",
    "Average 1100.00–1200.00",
  ])
}

test "the question takes no other keys, and only leaving the cursor drops a shift" {
  var desk = Desk.new(twelve())
  desk.check(down, ["1 zone ", "Boundary at 7.00 m?"])
  desk.check_no_change("g9aqqu{escape}")
  desk.check("g99{backspace}\r", ["Place a boundary at 9.00 m?"])
  for key in ["r", "x", "m", "p", "n", "ll"] { desk.check_no_change(key) }
  desk.check(escape, ["Boundary at 6.00 m? Strength 100.0% "])
}

test "Esc from the question leaves the log and its notice as they were" {
  var desk = Desk.new(hardness_rows(List.filled_by(30, at => at)), each((80, 24), (60, 16)), 100)
  desk.check("a".repeat(25) + "q" + down.repeat(20), ["Press q again"])
  before = desk.screen
  desk.check("g{down}{up}{up}\x1b[Flq\r", ["Log so far", "Give a depth"])
  desk.press(escape)
  expect desk.screen == before and desk.state.selected_zone == 20
}

test "the log leads back to the cursor, and Esc from there to the finished log" {
  var desk = Desk.new(twelve())
  desk.check("ag3\r", ["Place a boundary at 3.00 m? Strength <0.1%", "Average 3.00–6.00"])
  desk.check(each("l", "q"), ["Finished log"])
  desk.check(each("l", escape), ["Place a boundary at 3.00 m?"])
  desk.check(escape, ["Finished log"])
}

test "the cursor zooms, undoes and finishes as a proposal does" {
  var desk = Desk.new(twelve(), (60, 16))
  desk.check("ag6\r", ["Accepted boundary at 6.00 m Strength 100.0%", "\n5.00–6.00"])
  desk.check("z", ["\n0.00–6.00"])
  desk.check(each("u", "lu"), ["Place a boundary at 6.00 m?", "6.00 m is no longer accepted."])
  desk.check("q", ["Press q again"])
  desk.press("q")
  expect desk.session.has_quit()
}

test "a hole of one sample has nowhere to go" {
  var desk = Desk.new("0,5,5,10,,\n")
  desk.check("g", ["This hole has only one sample.", "Finished log"])
  expect desk.state.prompt is none
}

test "she places a boundary of her own, and the proposals go on around it" {
  var desk = Desk.new(twelve())
  desk.check("g3\r", [
    "Place a boundary at 3.00 m? Strength 33.3%",
    "Average 0.00–3.00 100.0% 10.0",
    "Average 3.00–12.00 100.0% 36.7",
  ])
  desk.check("a", ["Accepted boundary at 3.00 m Strength 33.3%"])
  desk.check_no_change("ar")
  desk.check("{down}a", [too_thin, "2 zones"])
  desk.check(escape, ["Boundary at 6.00 m? Strength 66.7%"])
  desk.press("aq")
  expect desk.session.has_quit()
  expect desk.zones() == "0.00–3.00 (10.0), 3.00–6.00 (10.0), 6.00–12.00 (50.0)"
}

test "a boundary may have no strength, or be beside a refusal" {
  var desk = Desk.new(twelve())
  (keys, zones) = each(("ag3\ra", "3 zones"), ("rg7\ra", "2 zones"))
  desk.check(keys, ["Accepted boundary", zones])
}

test "a refusal stays if a boundary there would make a zone too thin" {
  var desk = Desk.new(twelve())
  desk.check("rg7\rapa", ["Refused boundary at 6.00 m", too_thin, "2 zones"])
}

test "an early boundary is taken out without the later ones, and is proposed again" {
  var desk = Desk.new(steps())
  desk.check("aa", ["Finished log"])
  desk.check("g4\rx", ["Took out 4.00 m.", "Place a boundary at 4.00 m?"])
  expect desk.zones() == "0.00–8.00 (30.0), 8.00–12.00 (30.0)"
  desk.check(escape, ["Boundary at 4.00 m? Strength 100.0%"])
  desk.check("u", ["4.00 m is accepted again."])
  expect desk.zones() == "0.00–4.00 (10.0), 4.00–8.00 (50.0), 8.00–12.00 (30.0)"
  desk.check("u", ["8.00 m is no longer accepted."])
  expect desk.zones() == "0.00–4.00 (10.0), 4.00–12.00 (40.0)"
}

test "the cursor's sides pass a refusal, which can be replaced or taken out" {
  var desk = Desk.new(twelve())
  desk.check("rg6\r", ["Refused boundary at 6.00 m Strength 100.0%"])
  desk.check(down, ["Place a boundary at 7.00 m? Strength 71.4%", "Average 0.00–7.00 100.0% 15.7"])
  desk.press("pa")
  expect desk.zones() == "0.00–6.00 (10.0), 6.00–12.00 (50.0)"
  desk.check("u", ["1 zone ", "Refused boundary at 6.00 m", "6.00 m is refused again."])
  desk.check("x{escape}", ["Boundary at 6.00 m?"])
}
