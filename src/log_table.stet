// The log as a table on the screen, with as many of its columns as fit.
import extra/term_ui as ui
import ./core { Core, Span }
import ./report
import ./review { Review }
import ./sample { Measure }

// The columns to leave out of a log that's too wide, in that order.
const spare_headings: [Str] = ["Length m", "Recovered m"]

// The panel's two borders, and the scrollbar.
const margins = 3

// Returns the zone that's selected after any key.
pub fn show(shown: Review, selected: Size, screen_width: Size) -> Size {
  // The table has as many rows as there are zones, and a zone's cells are only worked out under its
  // own number. Where they're drawn is only tested.
  spec current = shown.zoning
  claim before ui.table_list(count: rows) { rows == current.zones().size }
  claim before report.cells(name, source, span) {
    source.samples == current.hole.samples
      and any at, zone in current.zones() { name == decimal(at + 1) and span == zone }
  }

  hole = shown.zoning.hole
  zones = shown.zoning.zones()
  waiting = shown.queue.size
  heading = if waiting == 0 {
    "Finished log: no proposals are left"
  } else {
    "Log so far: {waiting.with_noun("proposal", "proposals")} waiting"
  }

  widths = column_widths(hole, zones)
  kept = columns_to_keep(widths, screen_width - margins)
  columns = kept.map(column => ui.TableColumn {
    title: report.headings[column],
    // She types depths from the log, so only the averages may shrink.
    width: if is_average(column) { :at_most(widths[column]) } else { :fixed(widths[column]) },
    align: :right,
  })

  var now_selected = selected
  ui.panel(heading, () => {
    now_selected = ui.table_list("zones", columns, zones.size, selected, (row, at) => {
      ui.label(report.cells("{row + 1}", hole, zones[row])[kept[at]], align: :right)
    })
  })

  now_selected
}

// A table that's left out of a frame forgets how far it was scrolled. So this keeps it, with no
// height, and with its top row selected so that it has no reason to scroll.
pub fn hide(shown: Review) {
  (top, _) = ui.visible_items("zones")
  ui.column(height: :fixed(0), () => { _ = show(shown, top, 0) })
}

// Every zone counts, even if it's out of view, so that no column comes or goes as she scrolls.
fn column_widths(hole: Core, zones: [Span]) -> List<Size> {
  var widths: List<Size> = report.headings.map(text => text.size)
  for at, zone in zones {
    for column, text in report.cells("{at + 1}", hole, zone) {
      widths[column] = max(widths[column], text.size)
    }
  }

  widths
}

// Returns their positions in `report.headings`.
fn columns_to_keep(widths: [Size], room: Int) -> List<Size> {
  var kept: List<Size> = List.filled_by(widths.size, column => column)
  for spare in spare_headings {
    gaps = kept.size - 1
    if kept.sum(column => widths[column]) + gaps <= room { break }
    kept.retain(column => report.headings[column] != spare)
  }

  kept
}

fn is_average(column: Size) -> Bool { column >= report.headings.size - Measure.all.size }
