// What the screen shows, and what each key does.
import extra/term_ui as ui
import extra/tui { Style }
import ./app { App }
import ./chart
import ./contrast { Boundary, Strength }
import ./key_list { KeyList }
import ./log_table
import ./overview
import ./report { depth_text, span_text }
import ./review { Review }
import ./sample { meters }
import ./zoning { Zoning }
import ./depth_prompt

// The least room for the question, with a sample and an average on each side.
const min_columns = 60
const min_rows = 16

// `window` is the terminal's columns and rows at this moment.
pub fn show(edit state: App, window: (Int, Int)) {
  claim state.review.zoning.hole == old state.review.zoning.hole
  claim state.review.zoning.min_thickness == old state.review.zoning.min_thickness
  claim state.review.zoning.resumed == old state.review.zoning.resumed

  // In a small window nothing changes, and the review can't be finished.
  claim if window.0 < 60 or window.1 < 16 { identical(state, old state) and ui.quit never called }

  // Only her keys make a change or take one back.
  claim if state.review.zoning != old state.review.zoning {
    App.accept called or App.refuse called or App.take_out called or App.undo called
  }

  claim before App.accept(_) { last ui.is_pressed(key: :char('a')) returned true }
  claim before App.refuse(_) { last ui.is_pressed(key: :char('r')) returned true }
  claim before App.take_out(_) { last ui.is_pressed(key: :char('x')) returned true }
  claim before App.undo(_) { last ui.is_pressed(key: :char('u')) returned true }

  // Each of those keys acts, and only once.
  claim after ui.is_pressed(key, _, _) returned true { key != :char('a') or App.accept called }
  claim after ui.is_pressed(key, _, _) returned true { key != :char('r') or App.refuse called }
  claim after ui.is_pressed(key, _, _) returned true { key != :char('x') or App.take_out called }
  claim after ui.is_pressed(key, _, _) returned true { key != :char('u') or App.undo called }
  claim App.accept.calls.size <= 1 and App.refuse.calls.size <= 1
  claim App.take_out.calls.size <= 1 and App.undo.calls.size <= 1

  // The boundary that's drawn is the one that `a` accepts.
  claim before chart.draw(_, _, drawn, _, _) { (old state).boundary() == drawn }
  claim before caption(_, asked) { (old state).boundary() == asked }
  claim before overview.draw(_, _, marked) { marked is none or (old state).boundary() == marked }

  claim before App.accept(accepting) { caption called and identical(accepting, old state) }

  claim before App.take_out(taking) { caption called and taking.mode == old state.mode }

  // Typing a depth changes nothing, and nor does carrying a boundary until it's put down.
  claim if old state.prompt is not none {
    identical(state.review, old state.review) and ui.quit never called
  }

  claim if old state.mode is :moving(_, _) and not old state.wants_log {
    App.accept called or identical(state.review, old state.review)
  }

  // A key can arrive between a resize and its redraw, so both sizes have to be large enough.
  ui.with_size((columns, rows) => {
    if has_room(window) and has_room((columns, rows)) {
      show_review(edit state, columns)
    } else {
      ask_for_room(state)
    }
  })
}

fn has_room(size: (Int, Int)) -> Bool { size.0 >= min_columns and size.1 >= min_rows }

fn ask_for_room(state: App) {
  ui.intercept_keys(event => event is not :key(:char('c'), :ctrl))  // Or Ctrl-Z would still work.
  request = "Enlarge the window to {min_columns} by {min_rows}"
  ui.canvas((edit frame) => frame.put(0, 0, request, Style {}))
  if state.shown_boundary() is none { log_table.hide(state.review) }
}

fn show_review(edit state: App, width: Size) {
  ui.label(title(state.review.zoning), style: Style { reverse: true })
  shown = state.shown_boundary()
  ui.canvas(
    height: :fixed(overview.height + 1),
    (edit frame) => overview.draw(edit frame, state.review.zoning, shown),
  )
  if shown is some(boundary) { chart_page(state, boundary) } else { log_page(edit state, width) }

  if state.prompt is some(prompt) {
    depth_prompt.draw(prompt, state.review.zoning.hole)
    return prompt_keys(edit state)
  }

  var keys = KeyList.new()
  match (shown, state.mode) {
    (none, _) => log_keys(edit state, edit keys)
    (_, :proposals) => proposal_keys(edit state, edit keys)
    (_, :cursor(_)) => cursor_keys(edit state, edit keys)
    (_, :moving(_, _)) => moving_keys(edit state, edit keys)
  }

  ui.label(state.notice, style: Style { bold: true })
  keys.draw(width)
}

fn proposal_keys(edit state: App, edit keys: KeyList) {
  if keys.offer(:char('a'), "accept") { state.accept() }
  if keys.offer(:char('r'), "refuse") { state.refuse() }
  if keys.offer(:up, "shift") { state.shift(:up) }
  if keys.offer(:down, "shift") { state.shift(:down) }
  chart_keys(edit state, edit keys)
}

fn cursor_keys(edit state: App, edit keys: KeyList) {
  if keys.offer(:char('a'), "accept") { state.accept() }
  if keys.offer(:char('x'), "take out") { state.take_out() }
  if keys.offer(:char('m'), "move") { state.pick_up() }
  if keys.offer(:up, "step") { state.step_cursor(:up) }
  if keys.offer(:down, "step") { state.step_cursor(:down) }
  if keys.offer(:char('p'), "previous") { state.jump(:up) }
  if keys.offer(:char('n'), "next") { state.jump(:down) }
  chart_keys(edit state, edit keys)
  if keys.offer(:escape, "back") { state.leave_cursor() }
}

// These work alike on a proposal and on the cursor.
fn chart_keys(edit state: App, edit keys: KeyList) {
  if keys.offer(:char('z'), "zoom") { state.toggle_zoom() }
  if keys.offer(:char('q'), "finish") { state.ask_to_finish() }
  if keys.offer(:char('l'), "log") { state.toggle_log() }
  if keys.offer(:char('g'), "go") { state.ask_for_depth() }
  if keys.offer(:char('u'), "undo") { state.undo() }
}

fn moving_keys(edit state: App, edit keys: KeyList) {
  if keys.offer(:char('a'), "put down") { state.accept() }
  if keys.offer(:up, "carry") { state.carry(:up) }
  if keys.offer(:down, "carry") { state.carry(:down) }
  if keys.offer(:char('z'), "zoom") { state.toggle_zoom() }
  if keys.offer(:escape, "put back") { state.put_back() }
  _ = ui.is_pressed(:char('z'), mods: :ctrl)  // Or Ctrl-Z would still work.
}

fn log_keys(edit state: App, edit keys: KeyList) {
  keys.add("up/down", "scroll")
  if state.boundary() is not none
      and (keys.offer(:char('l'), "back") or keys.offer(:escape, "back")) {
    state.toggle_log()
  }

  if keys.offer(:char('q'), "finish") { ui.quit() }
  if keys.offer(:char('g'), "go") { state.ask_for_depth() }
  if keys.offer(:char('u'), "undo") { state.undo() }
}

// These fit on one line of any window, so the question leaves listing them to `ui.key_help`.
fn prompt_keys(edit state: App) {
  if edit state.prompt is some(prompt) { ui.intercept_keys(event => prompt.take_key(event)) }
  _ = ui.is_pressed(:backspace, help: "erase")  // The prompt has taken it, so this only lists it.
  if ui.is_pressed(:enter, help: "go") { state.go_to_depth() }
  if ui.is_pressed(:escape, help: "cancel") { state.prompt = none }
}

fn title(current: Zoning) -> Text {
  zones = current.zones().size.with_noun("zone", "zones")
  extent = span_text(current.hole, current.hole.whole())
  " Where the Rock Changes   {extent} m   {zones}   minimum {meters(current.min_thickness)} m"
}

fn chart_page(state: App, boundary: Boundary) {
  text = caption(state, boundary)
  ui.canvas(
    (edit frame) => chart.draw(edit frame, state.review.zoning.hole, boundary, state.zoom, text)
  )
  ui.label(if state.mode is :proposals { queue_text(state.review) } else { "" })
}

fn caption(state: App, boundary: Boundary) -> Text {
  current = state.review.zoning
  depth = depth_text(current.hole, boundary.edge)
  strength = "Strength {percent(boundary.strength)}"
  match (state.mode, current.verdict(boundary.edge)) {
    (:proposals, _) => "Boundary at {depth}?  {strength}{shift_text(state.review.shifted_by)}"
    (:cursor(_), none) => "Place a boundary at {depth}?  {strength}"
    (:cursor(_), some(:accepted)) => "Accepted boundary at {depth}  {strength}"
    (:cursor(_), some(:refused)) => "Refused boundary at {depth}  {strength}"
    (:moving(from, _), _) => "Move {depth_text(current.hole, from)} to {depth}?  {strength}"
  }
}

fn shift_text(shift: Int) -> Text {
  if shift == 0 { return "" }
  direction = if shift < 0 { "up" } else { "down" }
  ", shifted {shift.abs().with_noun("sample", "samples")} {direction}"
}

// More than fit on a line, which ends in an ellipsis where it's cut.
const proposals_listed = 40

fn queue_text(current: Review) -> Text {
  waiting = current.queue[1..]
  if waiting.is_empty() {
    return "No others are waiting, but deciding this one may bring more."
  }

  listed = waiting.first_items(proposals_listed).map(proposal => {
    "{depth_text(current.zoning.hole, proposal.edge)} ({percent(proposal.strength)})"
  })

  "{waiting.size} waiting: {listed.join(", ")}"
}

fn percent(strength: Strength) -> Text {
  share = 100.0 * F64(strength) / F64(contrast.full_strength)
  if share < 0.1 { "<0.1%" } else { "{share.to_fixed(1)}%" }
}

fn log_page(edit state: App, width: Size) {
  claim before log_table.show(shown, _, _) { identical(shown, old state.review) }

  state.selected_zone = log_table.show(state.review, state.selected_zone, width)
}
