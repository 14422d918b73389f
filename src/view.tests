// A Session runs the view with no terminal.
import ./helpers { Pieces, core_from, core_of, hardness_rows, plain_lines }

const up = "\x1b[A"
const down = "\x1b[B"

fn three_rocks() -> App {
  rows = hardness_rows([10, 10, 10, 10, 90, 90, 90, 90, 80, 80, 80, 80])
  App.new(Review.new(Zoning.new(core_from(rows), 200)))
}

fn thirty_layers() -> App {
  rows = hardness_rows(List.filled_by(30, at => at))
  App.new(Review.new(Zoning.new(core_from(rows), 100)))
}

fn render(edit session: ui.Session, edit state: App, window: (Int, Int) = (80, 24)) -> Text {
  session
    .render((edit provider) => with ui.View = edit provider { show(edit state, window) })
    .text()
}

fn screen_after(keys: Str) -> Text {
  var state = three_rocks(), session = ui.Session.new((80, 24))
  session.send_keys(keys)
  render(edit session, edit state)
}

test "accepting or refusing brings up the next strongest" {
  expect screen_after("").contains("Boundary at 4.00 m?  Strength 98.7%")
  (key, notice, zones) =
    each(("a", "Accepted 4.00 m.", "2 zones"), ("r", "Refused 4.00 m.", "1 zone "))
  screen = screen_after(key)
  expect screen.contains(notice) and screen.contains(zones)
  expect screen.contains("Boundary at 8.00 m?  Strength 1.3%")
}

test "the arrows shift by a sample, and say why they can't" {
  expect screen_after(down).contains("Boundary at 5.00 m?  Strength 65.2%, shifted 1 sample down")
  screen = screen_after(up.repeat(3))
  expect screen.contains("Boundary at 2.00 m?") and screen.contains("thinner than 2.00 m")
}

test "a shift stops at a refusal, and refusing a shifted boundary names where it was proposed" {
  screen = screen_after("r" + up.repeat(4))
  expect screen.contains("Boundary at 5.00 m?") and screen.contains("the end of this stretch")
  expect screen_after("{down}r").contains("Refused 4.00 m.")
  expect screen_after("{down}ru").contains("4.00 m is no longer refused.")
}

test "a log that's longer than the screen scrolls to its last zone, and survives an undo there" {
  var state = thirty_layers(), session = ui.Session.new((80, 24))
  session.send_keys("a".repeat(29) + down.repeat(29))
  screen = render(edit session, edit state)
  expect screen.words().list().join(" ").contains("30 29.00 30.00 1.00 1.00 100.0 29.0 - -")
  session.send_keys("ul")
  expect render(edit session, edit state).contains("29 zones") and state.selected_zone == 28
}

test "the other proposals are listed" {
  screen = screen_after("{down}a")
  expect screen.contains("Accepted 5.00 m.") and screen.contains("1 waiting: 8.00 m (1.1%)")
}

test "the log appears when no proposals are left, and undo goes back" {
  screen = screen_after("aaar")
  expect screen.contains("Finished log")
  expect screen.words().list().join(" ").contains("2 4.00 8.00 4.00 4.00 100.0 90.0 - -")
  expect screen_after("aau").contains("Boundary at 8.00 m?")
  expect screen_after("u").contains("nothing to undo")
}

test "with nothing to undo, a boundary stays where she shifted it" {
  expect screen_after("{down}ua").contains("Accepted 5.00 m.")
}

test "nothing is decided while the log hides the proposal" {
  expect screen_after("lar").contains("Log so far: 1 proposal waiting")
  expect screen_after("lar{down}l") == screen_after("")
}

test "finishing early takes a second q" {
  var state = three_rocks(), session = ui.Session.new((80, 24))
  session.send_keys("q")
  expect render(edit session, edit state).contains("Press q again") and not session.has_quit()
  session.send_keys("q")
  _ = render(edit session, edit state)
  expect session.has_quit()
}

test "any core can be drawn at any size, after any keys" (
  pieces: Pieces,
  columns: u8,
  rows: u8,
  choices: List<u8>,
) {
  var state = App.new(Review.new(Zoning.new(core_of(pieces), 1)))
  window = (Int(columns), Int(rows))
  var session = ui.Session.new(window)
  _ = render(edit session, edit state, window)
  for choice in choices.first_items(20) {
    events = session.active_events()
    session.send_event(events[choice % events.size])
    _ = render(edit session, edit state, window)
  }
}

table Key    | bytes: Str {
  accept     | "a"
  refuse     | "r"
  undo       | "u"
  up_arrow   | up
  down_arrow | down
  end        | "\x1b[F"
  escape     | "\x1b"
  zoom       | "z"
  log        | "l"
  finish     | "q"
  ask        | "g"
  enter      | "\r"
  go_to_15   | "g15\r"
  take_out   | "x"
  pick_up    | "m"
  next       | "n"
}

table Window | size: (Int, Int) | request: Str? {
  usual      | (80, 24)         | none
  least      | (60, 16)         | none
  narrow     | (59, 50)         | "Enlarge the window to 60 by 16"
  short      | (200, 15)        | "Enlarge the window to 60 by 16"
  tiny       | (14, 1)          | "Enlarge the wi"
}

// A time in one window, and what she presses there.
data Spell { window: Window, keys: Keys }
type Keys = List<Key> where it.size <= 5
type Spells = List<Spell> where it.size <= 8

test "a review goes as if the window had never been too small, and no key had been pressed there" (
  accepted: u8,
  spells: Spells,
) {
  var state = thirty_layers()
  for _ in 0..accepted % 30 { state.accept() }
  var session = ui.Session.new((80, 24))
  var undisturbed = copy state, undisturbed_session = ui.Session.new((80, 24))
  for spell in spells + [Spell { window: :usual, keys: [] }] {
    screen = spend(spell, edit session, edit state)
    if spell.window.request is some(request) {
      expect screen.trim_end() == request
    } else {
      expect screen == spend(spell, edit undisturbed_session, edit undisturbed)
    }

    expect state == undisturbed and session.has_quit() == undisturbed_session.has_quit()
    if session.has_quit() { return }
  }
}

fn spend(spell: Spell, edit session: ui.Session, edit state: App) -> Text {
  session.resize(spell.window.size)
  for key in spell.keys { session.send_keys(key.bytes, uses_alt: false) }
  render(edit session, edit state, spell.window.size)
}

test "a log stays where she scrolled it while the window is too small" {
  var state = thirty_layers(), session = ui.Session.new((80, 24))
  session.send_keys(each("a".repeat(29), "a".repeat(25) + "l") + down.repeat(20) + up.repeat(3))
  before = render(edit session, edit state)
  _ = spend(Spell { window: each(:narrow, :short, :tiny), keys: [:end] }, edit session, edit state)
  expect spend(Spell { window: :usual, keys: [] }, edit session, edit state) == before
  expect state.selected_zone == 17
}

test "at any width, a row of the chart has all three readings in full, or ends in an ellipsis" {
  fractures = each(12, 9_000_000_000_000)
  rows = List.filled_by(12, at => {
    hardness = if at < 6 { 1_500_000_000_000 } else { 2_200_000_000_000 }
    "{1000 + at},{1001 + at},1,{hardness},{fractures},1.25\n"
  })

  var state = App.new(Review.new(Zoning.new(core_from(rows.join("")), 200)))
  window = (each(60..=130), 16)
  var session = ui.Session.new(window)
  session.send_keys(each("", "z", "g1004\r", "g1004\rz"))
  lines = plain_lines(render(edit session, edit state, window))
  charted = lines[1..].filter(line => line.contains("–"))
  expect charted.size >= 4
  for line in charted {
    expect line.ends_with(" {fractures}.0 1.250") or line.ends_with("…")
  }
}
