// The machine on which the tests run the whole program. A test file gets it by `with main`.
import sockets { FakeSignals }
import system { FakeDisk, FakeEnv, FakeLog, FakeStdin, FakeStdout }
import unix { FakeTerminal }
import ./samples

fn disk_with_inputs() -> FakeDisk {
  var disk = FakeDisk.new()
  disk.files["pack.csv"] = copy "t,cell\n0,20\n60,60\n120,40\n180,50\n240,10\n".bytes
  disk.files["life.csv"] = copy samples.table_10_to_100.bytes
  disk
}

with Env = FakeEnv { vars: Map(), arguments: ["pack.csv", "life.csv"] },
  Fs, Disk = disk_with_inputs(),
  Log = FakeLog.new(),
  Signals = FakeSignals.new(),
  Stdin = FakeStdin { input: [], stays_open: true },
  Stdout, Console = FakeStdout.new(),
  Terminal = FakeTerminal.new()
