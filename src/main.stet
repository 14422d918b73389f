// rocklog FILE
//
// Divides a drill core into zones of like rock, and prints their log.
import cli
import io
import screen_io { ScreenIo }
import sockets
import system
import terminal
import extra/term_ui as ui
import ./app { App }
import ./core { Core }
import ./log_file
import ./report
import ./review { Review }
import ./sample { Meters, meters }
import ./sample_file
import ./view
import ./zoning { Zoning }

// Proposes boundaries along a drill core for you to accept, shift or refuse, and prints the log.
// FILE is a CSV with the columns from_m, to_m, recovered_m, hardness, fractures and copper.
data Options {
  file: cli.File,
  min_thickness: Thickness = 2.00,  // the thinnest that a zone may be
  out: cli.File?,                   // also save the finished log as CSV, in a new file
  resume: cli.File?,                // begin with the boundaries of a log that --out saved
}

type Thickness = Meters where it.units > 0, "must be at least 0.01"

Options is cli.Cli {
  file as "FILE",
  min_thickness as "-m --min-thickness METERS",
  out as "-o --out LOG",
  resume as "--resume LOG"
}

// How long the program has to finish after a signal such as SIGTERM.
const time_to_stop = 5s

type Failure { message: LogLine }

// No file is ever replaced or removed.
claim never uses files except [files.read, io.save_new, check_can_save]

fn read_csv(path: Path) -> Text {
  contents = io.read(path) catch e { fail Failure { message: "{e}" } }
  if contents is [0xff, 0xfe, ..] | [0xfe, 0xff, ..] {
    fail Failure { message: "the file is UTF-16, so save it as CSV in UTF-8" }
  }

  // A note or a hole's name may be in any encoding. Each byte that isn't UTF-8 gets a character of
  // its own, so that two names stay different. A number with such a byte is still refused.
  system.decode_file_name(contents)
}

fn load(options: Options) -> Zoning {
  claim if succeeds {
    result.min_thickness == options.min_thickness.units
      and result.decisions.is_empty()
      and any io.read(_, _) returned bytes {
        result.hole.samples == sample_file.parse(system.decode_file_name(bytes))
      }
  }

  text = read_csv(options.file.path())
  samples = sample_file.parse(text) catch e { fail Failure { message: "{e}" } }

  Zoning.new(Core.new(samples), options.min_thickness.units) catch short {
    fail Failure {
      message: "the hole is {meters(short.length)} m long, which is less than --min-thickness",
    }
  }
}

fn load_log(log: Path, fresh: Zoning) -> Zoning {
  text = read_csv(log) catch e { fail Failure { message: "--resume: {e.message}" } }
  log_file.resume(text, fresh) catch e { fail Failure { message: "--resume: {e}" } }
}

fn begin(options: Options) -> App {
  claim if succeeds {
    any load(_) returned loaded {
      result.review.zoning.hole == loaded.hole
        and result.review.zoning.min_thickness == loaded.min_thickness
    }
  }

  // She begins with the boundaries of the log that she named, or with none.
  claim if succeeds {
    if options.resume is some(named) {
      any io.read(path, _) returned bytes {
        path == named.path()
          and log_file.is_resumed_from(result.review.zoning, system.decode_file_name(bytes))
      }
    } else {
      result.review.zoning.decisions.is_empty()
    }
  }

  fresh = load(options)
  log = options.resume else return App.new(Review.new(fresh))
  App.resumed(Review.new(load_log(log.path(), fresh)))
}

fn run_on_screen(edit state: App) -> ui.Ending {
  claim if succeeds {
    any ui.run returned ended { result == ended }
  }

  (ending, received) = terminal.full_screen(time_to_stop, screen => with ScreenIo = screen.io() {
    // With Alt, an Esc would be lost along with any key that arrived just after it.
    options = ui.Options { uses_mouse: false, uses_alt: false }
    ui.run(edit state, options, (edit draft, edit provider) => with ui.View = edit provider {
      view.show(edit draft, ScreenIo.size())
    })
  }) catch e {
    fail Failure { message: "can't use the terminal: {e}" }
  }

  // This takes effect when main returns.
  if received is some(signal) { Signals.exit_with_signal(signal) }
  ending
}

type Abandoned {}

// If the log can't be saved, she should hear that before she has done the work. So this begins a
// save and abandons it, which leaves the disk as it was.
fn check_can_save(out: Path) {
  claim never uses files except [io.exists, io.save_with]
  claim io.save_with never returned _

  {
    if io.exists(out) {
      fail Failure { message: "{out} already exists, so choose another --out" }
    }

    io.save_with(out, _ => fail Abandoned {}) catch Abandoned(_) {}
  } catch io.Error(e) {
    fail Failure { message: "can't save the log: {e}" }
  }
}

// Saves the log under the first free name beside `out`. Returns where it went, or why it didn't.
fn save_unfinished(out: cli.File, log: Str) -> LogLine {
  // A name that's taken never stops the save.
  claim io.save_new returned _ or any io.save_new(_, _, _) failed why { why.reason is not :exists }

  var number = 1
  loop {
    extension: Text = if number == 1 { "unfinished" } else { "unfinished{number}" }
    io.save_new("{out.path()}.{extension}", log) catch e {
      if e.reason is not :exists {
        return "can't save the log so far, which is printed above: {e}"
      }

      number += 1
      continue
    }

    return "the log so far is saved in {system.unquoted_line("{out.text()}.{extension}")}"
  }
}

// Runs the review, and saves her boundaries if it's interrupted after she has changed them. Returns
// how it ended, and anything to tell her about that save.
fn run_keeping_work(edit state: App, out: cli.File?) -> (ui.Ending, LogLine?) {
  claim if succeeds {
    (save_unfinished called)
      == (result.0 is :interrupted
        and out is not none
        and state.review.zoning.zones() != (old state.review.zoning).zones())
  }

  claim every report.as_csv(saved) returned _ { saved == state.review.zoning }

  opening = state.review.zoning.zones()

  // The screen takes the first Ctrl-C or signal itself. A second one mustn't stop the save.
  sockets.ignore_signals([:int, :term, :hup, :quit], () => {
    ending = run_on_screen(edit state)
    var notice: LogLine? = none
    if ending is :interrupted and out is some(file) and state.review.zoning.zones() != opening {
      notice = save_unfinished(file, report.as_csv(state.review.zoning))
    }

    (ending, notice)
  })
}

fn run(options: Options) -> ui.Ending {
  claim before run_on_screen(opening) {
    any begin(_) returned begun { identical(opening, begun) }
  }

  // The log is printed after every review, and one that's finished is saved if she asked for that.
  claim before report.as_table(_) { run_on_screen returned _ }
  claim after run_on_screen(_) returned _ { Console.print called }
  claim before Console.print(text) {
    any report.as_table(_) returned log { text == log.trim_end() }
  }

  claim if succeeds and result is :quit { (io.save_new returned _) == (options.out is not none) }

  // Printing can wait for a terminal that's gone, so nothing is printed while a save is owed.
  claim after Console.print(_) returned _ { io.save_new never called }

  // What's saved is the log of the zones that were printed. A finished one goes where she asked.
  claim before io.save_new(path, bytes) {
    options.out is some(out)
      and (run_on_screen returned :interrupted or path == out.path())
      and any report.as_csv(_) returned log { bytes == log }
  }

  claim every report.as_csv(saved) returned _ {
    every report.as_table(printed) returned _ { saved == printed }
  }

  var state = begin(options)
  if options.out is some(out) { check_can_save(out.path()) }
  (ending, notice) = run_keeping_work(edit state, options.out)

  var unsaved: Failure? = none
  if ending is :quit and options.out is some(out) {
    io.save_new(out.path(), report.as_csv(state.review.zoning)) catch e {
      unsaved = Failure { message: "can't save the log, which is printed above: {e}" }
    }
  }

  // The log is printed however the review ended, so that neither Ctrl-C nor a failed save loses her
  // decisions.
  Console.print(report.as_table(state.review.zoning).trim_end())
  if notice is some(line) { Log.line("rocklog: {line}") }
  if unsaved is some(failure) { fail failure }
  ending
}

fn main() -> u8 {
  options = cli.read<Options>("rocklog") catch e { return cli.report(e) }
  ending = run(options) catch failure { return io.report(1, "rocklog: {failure.message}") }
  match ending {
    :quit => 0
    :interrupted => 130  // as a shell reports Ctrl-C
  }
}
