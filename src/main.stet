// rocklog FILE
//
// Divides a drill core into zones of like rock, and prints their log.
import cli
import io
import screen_io { ScreenIo }
import sockets
import system
import terminal
import extra/term_ui as ui
import ./app { App }
import ./core { Core }
import ./log_file
import ./report
import ./review { Review }
import ./sample { Meters, meters }
import ./sample_file
import ./view
import ./zoning { Zoning }

part loading, screen, saving

// Proposes boundaries along a drill core for you to accept, shift or refuse, and prints the log.
// FILE is a CSV with the columns from_m, to_m, recovered_m, hardness, fractures and copper.
data Options {
  file: cli.File,
  min_thickness: Thickness = 2.00,  // the thinnest that a zone may be
  out: cli.File?,                   // also save the finished log as CSV, in a new file
  resume: cli.File?,                // begin with the boundaries of a log that --out saved
}

type Thickness = Meters where it.units > 0, "must be at least 0.01"

Options is cli.Cli {
  file as "FILE",
  min_thickness as "-m --min-thickness METERS",
  out as "-o --out LOG",
  resume as "--resume LOG"
}

// Why there can be no review.
type Failure { message: LogLine }

// No file is ever replaced or removed.
claim never uses files except [files.read, io.save_new, check_can_save]

fn main() -> u8 {
  options = cli.read<Options>("rocklog") catch e { return cli.report(e) }
  run(options) catch failure { io.report(1, "rocklog: {failure.message}") }
}

// One whole review: it's opened, shown, saved and printed. Returns the exit code.
fn run(options: Options) -> u8 {
  claim before review_on_screen(shown) {
    any opening_state(_) returned opening { identical(shown, opening) }
  }

  // The log is printed after every review.
  claim before report.printed_log(_) { review_on_screen returned _ }
  claim after review_on_screen(_) returned _ { Console.print called }
  claim before Console.print(text) {
    any report.printed_log(_) returned log { text == log.trim_end() }
  }

  // Printing can wait for a terminal that's gone, so nothing is printed while a save is owed.
  claim after Console.print(_) returned _ { io.save_new never called }

  // A finished review is saved if she asked for that, and the exit code says whether that worked.
  claim if succeeds and review_on_screen returned :quit {
    (result == 0) == (options.out is none or io.save_new returned _)
  }

  // An interrupted one is saved if she asked for that, and has changed its zones.
  claim if succeeds {
    any opening_state(_) returned opening {
      any review_on_screen(last_shown) returned ending {
        (save_unfinished called)
          == (ending is :interrupted
            and options.out is not none
            and last_shown.review.zoning.zones() != opening.review.zoning.zones())
      }
    }
  }

  // What's saved is the log of the zones that she left on the screen, and that are printed.
  claim every report.saved_log(saved) returned _ {
    every report.printed_log(printed) returned _ { saved == printed }
  }

  claim before report.saved_log(saved) {
    any review_on_screen(last_shown) returned _ { saved == last_shown.review.zoning }
  }

  // Every save goes to --out, or after an interruption to one of its unfinished names.
  claim before io.save_new(path, bytes) {
    options.out is some(out)
      and (if review_on_screen returned :interrupted {
        is_unfinished_name(path, out)
      } else {
        path == out.path()
      })
      and any report.saved_log(_) returned log { bytes == log }
  }

  var state = opening_state(options)
  if options.out is some(out) { check_can_save(out.path()) }
  opening_zones = state.review.zoning.zones()

  // The screen takes the first Ctrl-C or signal itself, and a second mustn't stop the unfinished
  // save. The finished save stays outside this block, since a signal does stop that one.
  var save = Save.not_needed
  ending = sockets.ignore_signals([:int, :term, :hup, :quit], () => {
    ended = review_on_screen(edit state)
    if ended is :interrupted
        and options.out is some(out)
        and state.review.zoning.zones() != opening_zones {
      save = save_unfinished(out, report.saved_log(state.review.zoning))
    }

    ended
  })

  if ending is :quit and options.out is some(out) {
    save = save_finished(out, report.saved_log(state.review.zoning))
  }

  // The log is printed however the review ended, so that neither Ctrl-C nor a failed save loses her
  // decisions.
  Console.print(report.printed_log(state.review.zoning).trim_end())
  if save.message() is some(message) { Log.line("rocklog: {message}") }
  exit_code(ending, save)
}

table exit_code(ending: ui.Ending, save: Save) -> u8 {
  :interrupted | _                   => 130  // as a shell reports Ctrl-C
  :quit        | :finished_failed(_) => 1
  :quit        | _                   => 0
}
