// The question that `g` asks.
import extra/term_ui as ui
import extra/tui { Event, Frame, Style }
import ./core { Core }
import ./sample { meters }

pub data Prompt { typed: Text = "", was_wrong: Bool = false }

// Edits the depth, and returns whether the event is used up. Every other key is dropped, apart from
// those that close the question.
pub fn Prompt.take_key(edit self, event: Event) -> Bool {
  match event {
    :key(:enter | :escape, :plain) | :key(:char('c'), :ctrl) => return false
    :key(:char(typed), :plain) if typed is '0'..='9' | '.' => @typed.push_char(typed)
    // Some terminals send Ctrl-H for Backspace.
    :key(:backspace, :plain) | :key(:char('h'), :ctrl) => _ = @typed.pop()
    else => {}
  }

  true
}

// It takes the two rows that the log has for its notice and keys. A message floats over the page,
// since making room for it would scroll the log.
pub fn draw(prompt: Prompt, hole: Core) {
  ui.column(height: :fixed(2), () => {})
  ui.overlay(:bottom_left, width: :fill, () => {
    if prompt.was_wrong { ui.text(advice(hole)) }
    ui.canvas(height: :fixed(1), (edit frame) => draw_question(edit frame, prompt.typed))
    ui.key_help()
  })
}

fn advice(hole: Core) -> Text {
  top = meters(hole.depth(0))
  bottom = meters(hole.depth(hole.samples.size))
  "Give a depth from {top} to {bottom} m, in whole centimeters."
}

// The end of a long answer stays in view, since that's what she can erase.
fn draw_question(edit frame: Frame, typed: Str) {
  question = "Go to depth (m): "
  room = max(frame.columns - question.size - 1, 1)
  line = if typed.size <= room {
    question + typed
  } else {
    "{question}…{typed.last_bytes(room - 1)}"
  }

  frame.put(0, 0, line, Style { bold: true })
  frame.cursor = (line.char_count(), 0)
}
