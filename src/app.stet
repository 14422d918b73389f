// The state of the interface, and what the engineer can do to it.
import ./chart { Zoom }
import ./contrast { Boundary }
import ./cursor
import ./depth_prompt { Prompt }
import ./report { depth_text }
import ./review { Direction, Review }
import ./sample { meters }
import ./zoning { Change }

// What she's working on. The log may hide it for a while.
pub type Mode =
  | proposals
  | cursor(edge: Size)
  | moving(from: Size, to: Size)  // The boundary stands at `from` until she puts it down.

pub type App {
  pub readonly review: Review,
  pub readonly mode: Mode = :proposals,
  pub readonly notice: Text = "",  // What the last key did.
  pub readonly zoom: Zoom = :samples,
  pub readonly wants_log: Bool = false,
  pub prompt: Prompt? = none,
  pub selected_zone: Size = 0,
}
  claim every method {
    @review.zoning.hole == old @review.zoning.hole
      and @review.zoning.min_thickness == old @review.zoning.min_thickness
      and @review.zoning.resumed == old @review.zoning.resumed
  }

pub fn App.new(take start: Review) -> App { App { review: start } }

pub fn App.resumed(take start: Review) -> App {
  zones = start.zoning.zones().size.with_noun("zone", "zones")
  App { review: start, notice: "Resumed with {zones}." }
}

// The boundary that's charted. It's none while the log is shown.
pub fn App.shown_boundary(self) -> Boundary? {
  if @wants_log { none } else { @boundary() }
}

// The boundary that she's working on. It's none when there's only the finished log.
pub fn App.boundary(self) -> Boundary? {
  claim match @mode {
    :proposals => result == @review.current()
    :cursor(edge) | :moving(_, edge) => result?.edge == edge
  }

  match @mode {
    :proposals => @review.current()
    :cursor(edge) => @review.boundary(@review.zoning.around(edge), edge)
    :moving(from, to) => @review.boundary(@review.zoning.around(from), to)
  }
}

pub fn App.accept(edit self) {
  // It accepts the boundary that's on the screen, unless that's accepted already or has no room.
  spec before = old @review.zoning
  claim if (old self).boundary() returns some(shown) {
    match old @mode {
      :proposals => @review.zoning.has_set(before, shown.edge, :accepted)
      :cursor(_) if before.is_boundary(shown.edge) => identical(@review, old @review)
      :cursor(_) if not before.has_room(shown.edge, moved_from: none) =>
        identical(@review, old @review)
      :cursor(_) => @review.zoning.has_set(before, shown.edge, :accepted)
      :moving(from, _) if shown.edge == from => identical(@review, old @review)
      :moving(from, _) => @review.zoning.has_moved(before, from, shown.edge)
    }
  }

  match @mode {
    :proposals => @accept_proposal()
    :cursor(edge) => @place(edge)
    :moving(from, to) => @put_down(from, to)
  }
}

fn App.accept_proposal(edit self) {
  proposal = @review.current() else return
  @review.accept()
  @notice = "Accepted {@depth(proposal.edge)}."
}

fn App.place(edit self, edge: Size) {
  if @review.zoning.verdict(edge) == :accepted { return }
  if not @review.zoning.can_accept(edge) {
    @notice = @too_thin_text()
    return
  }

  @review.place(edge)
  @notice = "Accepted {@depth(edge)}."
}

fn App.put_down(edit self, from: Size, to: Size) {
  @set_mode(:cursor(to))
  if to == from { return }

  // allow(slow-guard): `carry` only stops where there's room, and this checks once for each move.
  @review.move(from, to)
  @notice = "Moved {@depth(from)} to {@depth(to)}."
}

pub fn App.refuse(edit self) {
  claim if (old @review.queue).first() is some(proposed) {
    @review.zoning.has_set(old @review.zoning, proposed.edge, :refused)
  }

  proposal = @review.queue.first() else return
  @review.refuse()
  @notice = "Refused {@depth(proposal.edge)}."
}

pub fn App.shift(edit self, direction: Direction) {
  claim if Review.shift failed _ {
    identical(@review, old @review)
  } else {
    @review.shifted_by == old @review.shifted_by + if direction is :up { -1 } else { 1 }
  }

  @notice.clear()
  @review.shift(direction) catch obstacle {
    @notice = match obstacle {
      :no_proposal => "There's no boundary to shift."
      :too_thin => @too_thin_text()
      :end_of_stretch => "That's the end of this stretch."
    }
  }
}

pub fn App.ask_for_depth(edit self) {
  if @review.zoning.hole.samples.size == 1 {
    @notice = "This hole has only one sample."
  } else {
    @prompt = Prompt {}
  }
}

pub fn App.go_to_depth(edit self) {
  edit prompt = @prompt else return
  edge = cursor.landing(@review.zoning.hole, prompt.typed) else {
    prompt.was_wrong = true
    return
  }

  (@prompt, @wants_log) = (none, false)
  @set_mode(:cursor(edge))
}

pub fn App.step_cursor(edit self, direction: Direction) {
  :cursor(edge) = @mode else return
  next = cursor.next_edge(@review.zoning.hole, edge, direction) else return
  @set_mode(:cursor(next))
}

pub fn App.jump(edit self, direction: Direction) {
  :cursor(edge) = @mode else return
  next = cursor.next_decision(@review.zoning, edge, direction) else return
  @set_mode(:cursor(next))
}

pub fn App.take_out(edit self) {
  claim if old @mode is :cursor(chosen) and (old @review.zoning).verdict(chosen) is not none {
    @review.zoning.has_set(old @review.zoning, chosen, none)
  } else {
    identical(self, old self)
  }

  :cursor(edge) = @mode else return
  if @review.zoning.verdict(edge) is none { return }
  @review.take_out(edge)
  @notice = "Took out {@depth(edge)}."
}

pub fn App.pick_up(edit self) {
  if @mode is :cursor(edge) and @review.zoning.verdict(edge) == :accepted {
    @set_mode(:moving(edge, edge))
  }
}

pub fn App.carry(edit self, direction: Direction) {
  :moving(from, to) = @mode else return
  next = to + direction.step
  if @review.zoning.can_accept(next, moved_from: from) {
    @set_mode(:moving(from, next))
  } else {
    @notice = @too_thin_text()
  }
}

pub fn App.put_back(edit self) {
  if @mode is :moving(from, _) { @set_mode(:cursor(from)) }
}

pub fn App.leave_cursor(edit self) {
  @review.unshift()
  @set_mode(:proposals)
}

fn App.set_mode(edit self, mode: Mode) {
  @mode = mode
  @notice.clear()
}

pub fn App.undo(edit self) {
  claim @mode == old @mode
  claim if (old @review.zoning.changes).is_empty() {
    identical(@review, old @review)
  } else {
    (old @review.zoning).follows(@review.zoning)
  }

  if @review.undo() is some(change) {
    @notice = @undone_text(change)
    @wants_log = false
  } else {
    @notice = "There's nothing to undo."
  }
}

fn App.undone_text(self, change: Change) -> Text {
  if change.moved_from is some(origin) {
    return "Moved {@depth(change.edge)} back to {@depth(origin)}."
  }

  match (change.was, change.now) {
    (some(verdict), _) => "{@depth(change.edge)} is {verdict.name} again."
    (none, some(verdict)) => "{@depth(change.edge)} is no longer {verdict.name}."
    (none, none) => panic("a change makes a difference")
  }
}

pub fn App.toggle_zoom(edit self) {
  @zoom = match @zoom {
    :samples => :stretch
    :stretch => :samples
  }
}

pub fn App.toggle_log(edit self) {
  @notice.clear()
  @wants_log = not @wants_log
}

// A slip of one key shouldn't end a review that's half done, so this shows the log first.
pub fn App.ask_to_finish(edit self) {
  @wants_log = true
  @notice = "Press q again to finish with these zones."
}

fn App.too_thin_text(self) -> Text {
  "That would make a zone thinner than {meters(@review.zoning.min_thickness)} m."
}

fn App.depth(self, edge: Size) -> Text { depth_text(@review.zoning.hole, edge) }
