// The proposals, the log and the layout, as she sees them.
import ./desk { Desk, down, end_key, escape, up }
import ./helpers { Pieces, core_of, thirty_layers, three_rocks, twelve }

fn screen_after(keys: Str) -> Text {
  var desk = Desk.new(three_rocks)
  desk.press(keys)
  desk.drawn
}

test "accepting or refusing brings up the next strongest" {
  expect screen_after("").contains("Boundary at 4.00 m?  Strength 98.7%")
  (key, notice, zones) =
    each(("a", "Accepted 4.00 m.", "2 zones"), ("r", "Refused 4.00 m.", "1 zone "))
  screen = screen_after(key)
  expect screen.contains(notice) and screen.contains(zones)
  expect screen.contains("Boundary at 8.00 m?  Strength 1.3%")
}

test "the arrows shift by a sample, and say why they can't" {
  expect screen_after(down).contains("Boundary at 5.00 m?  Strength 65.2%, shifted 1 sample down")
  screen = screen_after(up.repeat(3))
  expect screen.contains("Boundary at 2.00 m?") and screen.contains("thinner than 2.00 m")
}

test "a shift stops at a refusal, and refusing a shifted boundary names where it was proposed" {
  screen = screen_after("r" + up.repeat(4))
  expect screen.contains("Boundary at 5.00 m?") and screen.contains("the end of this stretch")
  expect screen_after("{down}r").contains("Refused 4.00 m.")
  expect screen_after("{down}ru").contains("4.00 m is no longer refused.")
}

test "a log that's longer than the screen scrolls to its last zone, and survives an undo there" {
  var desk = Desk.new(thirty_layers, min_thickness: 100)
  desk.check("a".repeat(29) + down.repeat(29), ["30 29.00 30.00 1.00 1.00 100.0 29.0 - -"])
  desk.check("ul", ["29 zones"])
  expect desk.state.selected_zone == 28
}

test "the other proposals are listed" {
  screen = screen_after("{down}a")
  expect screen.contains("Accepted 5.00 m.") and screen.contains("1 waiting: 8.00 m (1.1%)")
}

test "the log appears when no proposals are left, and undo goes back" {
  screen = screen_after("aaar")
  expect screen.contains("Finished log")
  expect screen.words().list().join(" ").contains("2 4.00 8.00 4.00 4.00 100.0 90.0 - -")
  expect screen_after("aau").contains("Boundary at 8.00 m?")
  expect screen_after("u").contains("nothing to undo")
}

test "with nothing to undo, a boundary stays where she shifted it" {
  expect screen_after("{down}ua").contains("Accepted 5.00 m.")
}

test "nothing is decided while the log hides the proposal" {
  expect screen_after("lar").contains("Log so far: 1 proposal waiting")
  expect screen_after("lar{down}l") == screen_after("")
}

test "finishing early takes a second q" {
  var desk = Desk.new(three_rocks)
  desk.check("q", ["Press q again"])
  expect not desk.session.has_quit()
  desk.press("q")
  expect desk.session.has_quit()
}

test "at any width each key is on the same line as its words, and the chart still has room" {
  // The line breaks are those at 60 columns.
  (keys, listed) = each(
    ("", "a accept|r refuse|up shift|down shift|z zoom|q finish\nl log|g go|u undo"),
    ("g", "backspace erase|enter go|escape cancel"),
    ("g\r", "backspace erase|enter go|escape cancel"),
    (
      "g6\r",
      "a accept|x take out|m move|up step|down step|p previous\n"
        + "n next|z zoom|q finish|l log|g go|u undo|escape back",
    ),
    ("ag6\rm", "a put down|up carry|down carry|z zoom|escape put back"),
    ("l", "up/down scroll|l back|escape back|q finish|g go|u undo"),
    ("a", "up/down scroll|q finish|g go|u undo"),
  )
  entries = listed.lines().flat_map(line => line.split('|').list())
  for width in 60..=130 {
    var desk = Desk.new(twelve, (width, 16))
    desk.check(keys, entries)
    expect desk.screen.replace("\n", " ").ends_with(entries.join(" "))
    if width == 60 { expect desk.screen.ends_with("\n{listed.replace("|", " ")}") }
    if not listed.contains("scroll") {
      desk.check("", [
        " 6.00 m?", "Average 0.00–6.00", "\n5.00–6.00", "\n6.00–7.00", "Average 6.00–12.00",
      ])
    }
  }
}

test "any core can be drawn at any size, after any keys" (
  pieces: Pieces,
  columns: u8,
  rows: u8,
  choices: List<u8>,
) {
  var desk = Desk.open(Zoning.new(core_of(pieces), 1), (Int(columns), Int(rows)))
  desk.press("")
  for choice in choices.first_items(20) {
    events = desk.session.active_events()
    desk.session.send_event(events[choice % events.size])
    desk.press("")
  }
}

table Key    | bytes: Str {
  accept     | "a"
  refuse     | "r"
  undo       | "u"
  up_arrow   | up
  down_arrow | down
  end        | end_key
  escape     | escape
  zoom       | "z"
  log        | "l"
  finish     | "q"
  ask        | "g"
  enter      | "\r"
  go_to_15   | "g15\r"
  take_out   | "x"
  pick_up    | "m"
  next       | "n"
}

table Window | size: (Int, Int) | request: Str? {
  usual      | (80, 24)         | none
  least      | (60, 16)         | none
  narrow     | (59, 50)         | "Enlarge the window to 60 by 16"
  short      | (200, 15)        | "Enlarge the window to 60 by 16"
  tiny       | (14, 1)          | "Enlarge the wi"
}

// A time in one window, and what she presses there.
data Spell { window: Window, keys: Keys }
type Keys = List<Key> where it.size <= 5
type Spells = List<Spell> where it.size <= 8

fn Desk.spend(edit self, spell: Spell) {
  @resize(spell.window.size)
  for key in spell.keys { @session.send_keys(key.bytes, uses_alt: false) }
  @press("")
}

test "a review goes as if the window had never been too small, and no key had been pressed there" (
  accepted: u8,
  spells: Spells,
) {
  var desk = Desk.new(thirty_layers, min_thickness: 100)
  var undisturbed = Desk.new(thirty_layers, min_thickness: 100)
  for _ in 0..accepted % 30 { desk.state.accept() }
  undisturbed.state = desk.state
  for spell in spells + [Spell { window: :usual, keys: [] }] {
    desk.spend(spell)
    if spell.window.request is some(request) {
      expect desk.drawn.trim_end() == request
    } else {
      undisturbed.spend(spell)
      expect desk.drawn == undisturbed.drawn
    }

    expect desk.state == undisturbed.state
    expect desk.session.has_quit() == undisturbed.session.has_quit()
    if desk.session.has_quit() { return }
  }
}

test "a log stays where she scrolled it while the window is too small" {
  var desk = Desk.new(thirty_layers, min_thickness: 100)
  desk.press(each("a".repeat(29), "a".repeat(25) + "l") + down.repeat(20) + up.repeat(3))
  before = desk.drawn
  desk.spend(Spell { window: each(:narrow, :short, :tiny), keys: [:end] })
  desk.spend(Spell { window: :usual, keys: [] })
  expect desk.drawn == before and desk.state.selected_zone == 17
}

test "at any width, a row of the chart has all three readings in full, or ends in an ellipsis" {
  fractures = each(12, 9_000_000_000_000)
  rows = List.filled_by(12, at => {
    hardness = if at < 6 { 1_500_000_000_000 } else { 2_200_000_000_000 }
    "{1000 + at},{1001 + at},1,{hardness},{fractures},1.25\n"
  })

  var desk = Desk.new(rows.join(""), (each(60..=130), 16))
  desk.press(each("", "z", "g1004\r", "g1004\rz"))
  charted = desk.screen.lines()[1..].filter(line => line.contains("–"))
  expect charted.size >= 4
  for line in charted {
    expect line.ends_with(" {fractures}.0 1.250") or line.ends_with("…")
  }
}
