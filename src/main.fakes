// The fake terminal and disk on which tests run the real main.
import sockets { FakeSignals }
import system { FakeDisk, FakeEnv, FakeLog, FakeStdin, FakeStdout }
import unix { FakeTerminal }
import ./helpers { hardness_rows, header }

fn disk_with_core() -> FakeDisk {
  var disk = FakeDisk.new()
  disk.files["core.csv"] = concat([header, hardness_rows([10, 10, 50, 50, 50, 50])])
  disk
}

with Env = FakeEnv { vars: Map(), arguments: ["core.csv"] },
  Fs, Disk, FileInfo, FileControl = disk_with_core(),
  Log = FakeLog.new(),
  Signals = FakeSignals.new(),
  Stdin = FakeStdin { input: [], stays_open: true },
  Stdout, Console = FakeStdout.new(),
  Terminal = FakeTerminal.new()
