// A page's keys, and the list of them at its foot. `ui.key_help` would break a line at any space,
// even one between a key and its words.
import extra/term_ui as ui
import extra/tui { Key, Keystroke, Run }

const gap = 2

data Entry { key: Text, words: Text }

fn Entry.width(self) -> Int { @key.char_count() + 1 + @words.char_count() }

// The keys are listed in the order that they're added.
pub type KeyList { entries: List<Entry> }

pub fn KeyList.new() -> KeyList { KeyList { entries: [] } }

// Lists a key that a widget takes for itself.
pub fn KeyList.add(edit self, key: Str, words: Str) { @entries.push(Entry { key, words }) }

// Lists the key, and returns whether she has just pressed it.
pub fn KeyList.offer(edit self, key: Key, words: Str) -> Bool {
  @add("{Keystroke { key }}", words)
  ui.is_pressed(key)
}

pub fn KeyList.draw(self, width: Size) {
  for line in @lines(width) {
    ui.row(gap: gap, () => {
      for entry in line {
        ui.styled_text(
          [Run { text: entry.key }, Run { text: " {entry.words}", style: ui.theme().muted }],
          wraps: false,
        )
      }
    })
  }
}

// Each line has as many whole entries as fit.
fn KeyList.lines(self, width: Size) -> List<List<Entry>> {
  var lines = List<List<Entry>>()
  for entry in @entries {
    if edit lines.last() is some(line)
        and line.sum(listed => listed.width() + gap) + entry.width() <= width {
      line.push(entry)
    } else {
      lines.push([entry])
    }
  }

  lines
}
