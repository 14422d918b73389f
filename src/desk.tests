// Drives the screen with no terminal: keys go in, and what's drawn is read back.
import extra/term_ui as ui
import ./app { App }
import ./helpers { core_from, plain_lines }
import ./review { Review }
import ./view
import ./zoning { Zoning }

pub const up = "\x1b[A"
pub const down = "\x1b[B"
pub const end_key = "\x1b[F"
pub const escape = "\x1b"
pub const backspace = "\x7f"
pub const ctrl_c = "\x03"

// `drawn` is exactly what the last `press` left in the window. `screen` is the same with one space
// between words, and no bars or borders.
pub type Desk {
  pub state: App,
  pub session: ui.Session,
  window: (Int, Int),
  pub readonly drawn: Text = "",
  pub readonly screen: Text = "",
}

pub fn Desk.new(rows: Str, window: (Int, Int) = (80, 24), min_thickness: Size = 200) -> Desk {
  Desk.open(Zoning.new(core_from(rows), min_thickness), window)
}

pub fn Desk.open(start: Zoning, window: (Int, Int)) -> Desk {
  Desk { state: App.new(Review.new(start)), session: ui.Session.new(window), window }
}

pub fn Desk.press(edit self, keys: Str) {
  @session.send_keys(keys, uses_alt: false)
  frame = @session.render((edit provider) => with ui.View = edit provider {
    view.show(edit @state, @window)
  })

  @drawn = frame.text()
  @screen = plain_lines(@drawn).join("\n")
}

// The next `press` redraws it.
pub fn Desk.resize(edit self, window: (Int, Int)) {
  @window = window
  @session.resize(window)
}

// After these keys, the screen has each of the texts.
pub fn Desk.check(edit self, keys: Str, texts: [Str]) {
  @press(keys)
  for text in texts { expect @screen.contains(text) }
}

pub fn Desk.check_no_change(edit self, keys: Str) {
  (state, screen) = (@state, @screen)
  @press(keys)
  expect @screen == screen and @state == state and not @session.has_quit()
}
