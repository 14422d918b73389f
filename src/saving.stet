// The ways to write the log at --out, or beside it. `run` chooses among them.
part of main

// What became of the log's file.
type Save =
  | not_needed
  | finished
  | finished_failed(io.Error)
  | unfinished(name: Text)
  | unfinished_failed(io.Error)

fn Save.message(self) -> LogLine? {
  match self {
    :not_needed | :finished => none
    :finished_failed(e) => "can't save the log, which is printed above: {e}"
    :unfinished(name) => "the log so far is saved in {system.unquoted_line(name)}"
    :unfinished_failed(e) => "can't save the log so far, which is printed above: {e}"
  }
}

type Abandoned {}

// If the log can't be saved, she should hear that before she has done the work. So this begins a
// save and abandons it, which leaves the disk as it was.
fn check_can_save(out: Path) {
  claim never uses files except [io.exists, io.save_with]
  claim io.save_with never returned _

  {
    if io.exists(out) {
      fail Failure { message: "{out} already exists, so choose another --out" }
    }

    io.save_with(out, _ => fail Abandoned {}) catch Abandoned(_) {}
  } catch io.Error(e) {
    fail Failure { message: "can't save the log: {e}" }
  }
}

fn save_finished(out: cli.File, log: Str) -> Save {
  io.save_new(out.path(), log) catch e { return :finished_failed(e) }
  :finished
}

// Saves the log under the first free name beside `out`.
fn save_unfinished(out: cli.File, log: Str) -> Save {
  claim before io.save_new(path, bytes) { is_unfinished_name(path, out) and bytes == log }

  // A name that's taken never stops the save.
  claim io.save_new returned _ or any io.save_new(_, _, _) failed why { why.reason is not :exists }

  var number = 1
  loop {
    extension: Text = if number == 1 { "unfinished" } else { "unfinished{number}" }
    path: Path = "{out.path()}.{extension}"
    prove number >= 1 and path == promised_name(out, number)  // This is the claim's number.
    io.save_new(path, log) catch e {
      if e.reason is not :exists { return :unfinished_failed(e) }
      number += 1
      continue
    }

    return :unfinished("{out.text()}.{extension}")
  }
}

spec fn is_unfinished_name(path: Path, out: cli.File) -> Bool {
  any number: Int { number >= 1 and path == promised_name(out, number) }
}

// OUT.unfinished, OUT.unfinished2 and so on. Only the claims use this, so keep it apart from the
// code that it checks. It isn't a spec function because those can't write out a Path.
fn promised_name(out: cli.File, number: Int) -> Path {
  extension: Text = if number == 1 { "unfinished" } else { "unfinished{number}" }
  "{out.path()}.{extension}"
}
