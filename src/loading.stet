// Reads the files that a review begins from.
part of main

fn opening_state(options: Options) -> App {
  claim if succeeds {
    any read_hole(_) returned loaded {
      result.review.zoning.hole == loaded.hole
        and result.review.zoning.min_thickness == loaded.min_thickness
    }
  }

  // She begins with the boundaries of the log that she named, or with none.
  claim if succeeds {
    if options.resume is some(named) {
      any io.read(path, _) returned bytes {
        path == named.path()
          and log_file.is_resumed_from(result.review.zoning, system.decode_file_name(bytes))
      }
    } else {
      result.review.zoning.decisions.is_empty()
    }
  }

  fresh = read_hole(options)
  log = options.resume else return App.new(Review.new(fresh))
  App.resumed(Review.new(resume_log(log.path(), fresh)))
}

// The samples and the minimum, with nothing decided yet.
fn read_hole(options: Options) -> Zoning {
  claim if succeeds {
    result.min_thickness == options.min_thickness.units
      and result.decisions.is_empty()
      and any io.read(_, _) returned bytes {
        result.hole.samples == sample_file.parse(system.decode_file_name(bytes))
      }
  }

  text = read_csv(options.file.path())
  samples = sample_file.parse(text) catch e { fail Failure { message: "{e}" } }

  Zoning.new(Core.new(samples), options.min_thickness.units) catch short {
    fail Failure {
      message: "the hole is {meters(short.length)} m long, which is less than --min-thickness",
    }
  }
}

fn resume_log(log: Path, fresh: Zoning) -> Zoning {
  text = read_csv(log) catch e { fail Failure { message: "--resume: {e.message}" } }
  log_file.resume(text, fresh) catch e { fail Failure { message: "--resume: {e}" } }
}

fn read_csv(path: Path) -> Text {
  contents = io.read(path) catch e { fail Failure { message: "{e}" } }
  if contents is [0xff, 0xfe, ..] | [0xfe, 0xff, ..] {
    fail Failure { message: "the file is UTF-16, so save it as CSV in UTF-8" }
  }

  // A note or a hole's name may be in any encoding. Each byte that isn't UTF-8 gets a character of
  // its own, so that two names stay different. A number with such a byte is still refused.
  system.decode_file_name(contents)
}
