// These tests run the real main on a fake terminal and disk.
import sockets { FakeSignals }
import system { FakeDisk, FakeEnv, FakeLog, FakeStdin, FakeStdout }
import unix { FakeTerminal }
import ./helpers { hardness_rows, header }

fn disk_with_core() -> FakeDisk {
  var disk = FakeDisk.new()
  disk.files["core.csv"] = concat([header, hardness_rows([10, 10, 50, 50, 50, 50])])
  disk
}

with Env = FakeEnv { vars: Map(), arguments: ["core.csv"] },
  Fs, Disk, FileInfo, FileControl = disk_with_core(),
  Log = FakeLog.new(),
  Signals = FakeSignals.new(),
  Stdin = FakeStdin { input: [], stays_open: true },
  Stdout, Console = FakeStdout.new(),
  Terminal = FakeTerminal.new()

const second_zone =
  "   2    2.00  6.00      4.00         4.00  100.0      50.0          -       -\n"

fn has_logged(text: Str) -> Bool { Log.lines.any(line => line.contains(text)) }

test "finishing puts the terminal back and prints the log" {
  run_as_written()  // If a key were lost, the program would rightly keep running.
  Stdin.after(1s, "aq")
  expect main() == 0 and Terminal.mode is :normal
  expect Stdout.out.contains(second_zone)
}

test "the minimum thickness can be chosen" {
  run_as_written()
  Env.arguments = ["core.csv", "--min-thickness", "2.5"]
  Stdin.after(1s, "aq")
  expect main() == 0 and Stdout.out.contains("   2    3.00  6.00")
}

test "a minimum has to be in whole centimeters, and above zero" {
  Env.arguments = ["core.csv", "--min-thickness", each("0", "-1", "0.015", "thick")]
  expect main() == 2
}

test "a hole that can't hold one zone is refused" {
  Env.arguments = ["core.csv", "-m", "6.01"]
  expect main() == 1 and has_logged("the hole is 6.00 m long")
}

test "Ctrl-C isn't a success, but prints the log" {
  run_as_written()
  Stdin.after(1s, "a\x03")
  expect main() == 130 and Stdout.out.contains(second_zone)
}

test "SIGTERM puts the terminal back and prints the log" {
  run_as_written()
  Stdin.after(1s, "a")
  Signals.after(2s, :term)
  _ = main()
  expect Terminal.mode is :normal and Signals.exit_signal == :term
  expect Stdout.out.contains(second_zone)
}

test "a mistake in the file is reported with its line" {
  Fs.files["core.csv"] = concat([header, "0,5,6,1,1,1\n"])
  expect main() == 1 and has_logged("line 2: recovered_m is more than was drilled")
}

test "it says so if there's no terminal" {
  Terminal.attached = false
  expect main() == 1 and has_logged("can't use the terminal")
}

test "--out saves a finished log, but not one that was interrupted" {
  run_as_written()
  Env.arguments = ["core.csv", "--out", "log.csv"]
  Stdin.after(1s, "a\x03")
  expect main() == 130 and not Fs.files.has("log.csv")
  Stdin.after(1s, "aq")
  expect main() == 0
    and Fs.files["log.csv"].ends_with("2,2.00,6.00,4.00,4.00,100.0,50.000000,,\r\n")
}

test "an --out that's taken is refused before the review" {
  Env.arguments = ["core.csv", "--out", "core.csv"]
  expect main() == 1 and has_logged("already exists") and Stdout.out.is_empty()
}

test "a log that can't be saved is still printed" {
  run_as_written()
  Env.arguments = ["core.csv", "--out", "log.csv"]
  Fs.free_bytes = 0
  Stdin.after(1s, "aq")
  expect main() == 1 and has_logged("can't save the log") and Stdout.out.contains(second_zone)
}
