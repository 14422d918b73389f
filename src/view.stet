// What the screen shows, and what each key does.
import extra/term_ui as ui
import extra/tui { Style }
import ./app { App }
import ./chart
import ./contrast { Proposal, Strength }
import ./log_table
import ./overview
import ./report { depth_text, span_text }
import ./review { Review }
import ./sample { meters }
import ./zoning { Zoning }

// The least room for the question, with a sample and an average on each side.
const min_columns = 60
const min_rows = 16

// `window` is the terminal's columns and rows at this moment.
pub fn show(edit state: App, window: (Int, Int)) {
  claim state.review.zoning.hole == old state.review.zoning.hole
  claim state.review.zoning.min_thickness == old state.review.zoning.min_thickness

  // In a small window nothing changes, and the review can't be finished.
  claim if window.0 < 60 or window.1 < 16 { identical(state, old state) and ui.quit never called }

  // Only her keys make a decision or take one back.
  claim if state.review.zoning != old state.review.zoning {
    App.accept called or App.refuse called or App.undo called
  }

  claim before App.accept(_) { last ui.is_pressed(key: :char('a')) returned true }
  claim before App.refuse(_) { last ui.is_pressed(key: :char('r')) returned true }
  claim before App.undo(_) { last ui.is_pressed(key: :char('u')) returned true }

  // Each of those keys acts, and only once.
  claim after ui.is_pressed(key, _, _) returned true { key != :char('a') or App.accept called }
  claim after ui.is_pressed(key, _, _) returned true { key != :char('r') or App.refuse called }
  claim after ui.is_pressed(key, _, _) returned true { key != :char('u') or App.undo called }
  claim App.accept.calls.size <= 1 and App.refuse.calls.size <= 1 and App.undo.calls.size <= 1

  // The boundary that's drawn is the one that `a` accepts.
  claim before chart.draw(_, _, drawn, _, _) { (old state.review).current() == drawn }
  claim before question(_, asked) { (old state.review).current() == asked }
  claim before overview.draw(_, _, marked) {
    marked is none or (old state.review).current() == marked
  }

  claim before App.accept(accepting) {
    question called and identical(accepting.review, old state.review)
  }

  // A key can arrive between a resize and its redraw, so both sizes have to be large enough.
  ui.with_size((columns, rows) => {
    if has_room(window) and has_room((columns, rows)) {
      show_review(edit state, columns)
    } else {
      ask_for_room(state)
    }
  })
}

fn has_room(size: (Int, Int)) -> Bool { size.0 >= min_columns and size.1 >= min_rows }

fn ask_for_room(state: App) {
  ui.intercept_keys(event => event is not :key(:char('c'), :ctrl))  // Or Ctrl-Z would still work.
  request = "Enlarge the window to {min_columns} by {min_rows}"
  ui.canvas((edit frame) => frame.put(0, 0, request, Style {}))
  if shown_proposal(state) is none { log_table.hide(state.review) }
}

// It's none while the log is shown.
fn shown_proposal(state: App) -> Proposal? {
  if state.wants_log { none } else { state.review.current() }
}

fn show_review(edit state: App, width: Size) {
  ui.label(title(state.review.zoning), style: Style { reverse: true })
  shown = shown_proposal(state)
  ui.canvas(
    height: :fixed(overview.height + 1),
    (edit frame) => overview.draw(edit frame, state.review.zoning, shown),
  )
  if shown is some(proposal) {
    proposal_page(edit state, proposal)
  } else {
    log_page(edit state, width)
  }

  if ui.is_pressed(:char('u'), help: "undo") { state.undo() }
  ui.label(state.notice, style: Style { bold: true })
  ui.key_help()
}

fn title(current: Zoning) -> Text {
  zones = current.zones().size.with_noun("zone", "zones")
  extent = span_text(current.hole, current.hole.whole())
  " Where the Rock Changes   {extent} m   {zones}   minimum {meters(current.min_thickness)} m"
}

fn proposal_page(edit state: App, proposal: Proposal) {
  caption = question(state.review, proposal)
  ui.canvas(
    (edit frame) => chart.draw(edit frame, state.review.zoning.hole, proposal, state.zoom, caption)
  )
  ui.label(queue_text(state.review))

  if ui.is_pressed(:char('a'), help: "accept") { state.accept() }
  if ui.is_pressed(:char('r'), help: "refuse") { state.refuse() }
  if ui.is_pressed(:up, help: "shift") { state.shift(:up) }
  if ui.is_pressed(:down, help: "shift") { state.shift(:down) }
  if ui.is_pressed(:char('z'), help: "zoom") { state.toggle_zoom() }
  if ui.is_pressed(:char('l'), help: "log") { state.toggle_log() }
  if ui.is_pressed(:char('q'), help: "finish") { state.ask_to_finish() }
}

fn question(current: Review, proposal: Proposal) -> Text {
  depth = depth_text(current.zoning.hole, proposal.edge)
  text = "Boundary at {depth}?  Strength {percent(proposal.strength)}"
  if current.shift == 0 { return text }
  direction = if current.shift < 0 { "up" } else { "down" }
  "{text}, shifted {current.shift.abs().with_noun("sample", "samples")} {direction}"
}

// More than fit on a line, which ends in an ellipsis where it's cut.
const proposals_listed = 40

fn queue_text(current: Review) -> Text {
  waiting = current.queue[1..]
  if waiting.is_empty() {
    return "No others are waiting, but deciding this one may bring more."
  }

  listed = waiting.first_items(proposals_listed).map(proposal => {
    "{depth_text(current.zoning.hole, proposal.edge)} ({percent(proposal.strength)})"
  })

  "{waiting.size} waiting: {listed.join(", ")}"
}

fn percent(strength: Strength) -> Text {
  share = 100.0 * F64(strength) / F64(contrast.full_strength)
  if share < 0.1 { "<0.1%" } else { "{share.to_fixed(1)}%" }
}

fn log_page(edit state: App, width: Size) {
  // The table has a row for each zone, and the row with a zone's number has that zone's cells.
  spec current = old state.review.zoning
  claim before ui.table_list(count: rows) { rows == current.zones().size }
  claim before report.cells(name, source, span) {
    source.samples == current.hole.samples
      and any at, zone in current.zones() { name == decimal(at + 1) and span == zone }
  }

  state.selected_zone = log_table.show(state.review, state.selected_zone, width)
  if not state.review.queue.is_empty()
      and (ui.is_pressed(:char('l'), help: "back to the proposals") or ui.is_pressed(:escape)) {
    state.toggle_log()
  }

  if ui.is_pressed(:char('q'), help: "finish") { ui.quit() }
}
