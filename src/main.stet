// rocklog FILE
//
// Divides a drill core into zones of like rock.
import cli
import io
import ./sample_file

// Reads the samples in FILE.
data Options { file: cli.File }

Options is cli.Cli { file as "FILE" }

fn main() -> u8 {
  options = cli.read<Options>("rocklog") catch e { return cli.report(e) }
  samples = sample_file.parse(io.read_text(options.file.path())) catch e {
    return io.report(1, "rocklog: {e}")
  }

  Console.print(samples.size.with_noun("sample", "samples"))
  0
}
